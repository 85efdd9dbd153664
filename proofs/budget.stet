// Why the messages run out: each operation adds to a budget, and each delivery spends some of it.

part of world

// A request, a forward, a grant and its confirmation, and later an invalidation of that copy and
// its acknowledgment.
pub const messages_per_operation = 6

// An upper limit on the deliveries that can still happen if no more operations are begun.
pub spec fn World.budget(self) -> Int {
  claim result >= 0

  @peers.sum(peer => peer.budget())
}

spec fn Peer.budget(self) -> Int {
  claim result >= 0

  // A hold that's given up goes on counting until its request is granted.
  unmet = @line.operations.items().size + Int(@line.is_abandoned) - Int(can_complete(@line))

  // A request has been sent for the oldest operation, and once it's answered it can't be forwarded.
  spent = if @line.wait is none { 0 } else { 1 + Int(@is_answered()) }
  to_invalidate = if @line.cached is :nothing { 0 } else { 2 }
  messages_per_operation * unmet
    - spent
    - Int(@line.deferred is not none)
    + to_invalidate
    + Int(@request is not none)
    + Int(@reply is not none)
}

// Whether the order that's on its way will end the node's wait.
pub spec fn Peer.is_answered(self) -> Bool {
  @order is some(order)
    and order is :grant_read(_) | :share(_) | :grant_write(_) | :upgrade | :evicted
}

// Whether the oldest operation needs no more messages.
pub spec fn can_complete(line: Line<Int>) -> Bool {
  if line.wait is not none or line.operations.is_empty() { return false }
  match line.operations.items()[0].action {
    :read => line.cached is not :nothing
    :write(_) => line.cached is :exclusive(_)
    :evict => line.cached is :nothing
    :hold => line.lock != :open
  }
}
