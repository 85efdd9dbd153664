// A World is one object in a cluster of any size: the real Entry, a real Line for each node, and
// the messages between them. Its methods are all the things that can happen, and they may be called
// in any order, so what they claim holds for every run and every order of delivery.

part budget, distance, invariant, turns

import /coherence {
  Completion, entry_run, hold_completions, hold_messages, kept, kept_entry, line_run, line_step,
}
import /protocol/entry { Entry }
import /protocol/line { Line, Operation, OperationId, Outcome, Response }
import /protocol/messages { Body, Message, NodeId, Order, Refusal, Reply, Request }
import ./model { Model }

// A node, with the order that's on its way to it, and the request and the reply that are on their
// way from it. `send` proves that there's never a second message of a kind.
pub data Peer {
  line: Line<Int> = Line.new(),
  order: Order<Int>? = none,
  request: Request<Int>? = none,
  reply: Reply<Int>? = none,
}

pub type World {
  pub readonly home: Entry<Int>,
  pub readonly peers: List<Peer>,
  pub readonly initial: Int,
  // The value of the latest completed write.
  pub readonly latest: Int,
  // The node whose hold has completed, and hasn't ended yet.
  pub readonly holder: NodeId? = none,
  // A hold counts as a write.
  pub readonly has_begun_write: Bool = false,
  // The owner that a forwarded request is on its way to.
  recalled: NodeId? = none,
}
  // An object has either one writer or any number of readers, never both.
  claim every i, writer in @peers {
    every j, other in @peers {
      if i != j and writer.line.access() == :read_write { other.line.access() == :no_access }
    }
  }
  // Only a node's own operation changes what the object holds. No eviction or recall does.
  claim every method except [advance_node, end_hold] { @latest == old @latest }
  claim every method except [complete_hold, end_hold] { @holder == old @holder }
  claim every method { @initial == old @initial }
  claim every method except [submit] { @has_begun_write == old @has_begun_write }
  // The invariant that the other claims follow from.
  claim @has_begun_write or is_only_read(@home, @peers)
  claim @home.has_granted_write or (@latest == @initial and not has_writer(@home))
  claim if @holder is some(node) {
    is_node(node, @peers.size) and @peers[node].line.lock == :completed
  }
  claim every node, peer in @peers { peer.line.lock != :completed or @holder == node }
  claim is_home_sound(@home, @peers.size, @latest, @recalled)
  claim every node, peer in @peers { is_peer_sound(@home, node, peer, @latest, @recalled) }

pub fn World.new(size: Size, initial: Int) -> World {
  claim result.peers.size == size and result.latest == initial and result.initial == initial
  claim result.budget() == 0 and result.holder is none

  World { home: Entry.new(initial), peers: List.filled(size, Peer {}), initial, latest: initial }
}

fn send<T: Owned>(edit slot: T?, take message: T) {
  proved require slot is none

  slot = message
}

pub fn World.submit(edit self, node: Size, operation: Operation<Int>) {
  require node < @peers.size
  claim @budget() <= (old self).budget() + messages_per_operation
  claim @sets_nobody_back(old self)

  if operation.action is :write(_) | :hold { @has_begun_write = true }
  @peers[node].line.submit(operation)
}

// Lets a node work on its oldest operation, and returns the outcome if that completes.
pub fn World.advance_node(edit self, node: Size) -> Outcome<Int>? {
  require node < @peers.size
  claim never panics
  claim @budget() <= (old self).budget()
  claim @sets_nobody_back(old self)

  // A read returns the latest completed write, and that's also what a write replaces.
  spec oldest = (old @peers)[node].line.operations.first()?.action
  claim match (result, oldest) {
    (some(:read(value)), some(:read)) => value == old @latest and @latest == old @latest
    (some(:written(replaced)), some(:write(value))) => replaced == old @latest and @latest == value
    (some(:evicted), some(:evict)) =>
      @peers[node].line.cached is :nothing and @latest == old @latest
    (none, _) => @latest == old @latest
    else => false
  }

  // Nobody reads or writes an object that's held.
  claim if result is some(:read(_) | :written(_)) { @holder is none }

  // When a write completes, no other node has a copy that it could read.
  claim if result is some(:written(_)) {
    every other, peer in @peers { other == node or peer.line.access() == :no_access }
  }

  edit peer = @peers[node]
  action = peer.line.operations.first()?.action
  match try peer.line.advance() {
    :asked(request) => {
      send(edit peer.request, request)
      none
    }
    :completed(_, outcome) => {
      if action is some(:write(value)) { @latest = value }
      outcome
    }
  }
}

// When a hold takes this step and the next depends on its other objects, so here it's at any time.
pub fn World.gather(edit self, node: Size) {
  require node < @peers.size
  claim @budget() <= (old self).budget()
  claim @sets_nobody_back(old self)

  edit peer = @peers[node]
  if peer.line.gather() { send(edit peer.request, :write) }
}

pub fn World.complete_hold(edit self, node: Size) -> Int? {
  require node < @peers.size
  claim @budget() == (old self).budget()
  claim @sets_nobody_back(old self)
  claim if result is some(value) { value == @latest and (old @holder) is none }

  id = try @peers[node].line.current_hold()
  value = try @peers[node].line.complete_hold(id)
  @holder = node
  value
}

// Commits a completed hold, or with no value gives up any hold.
pub fn World.end_hold(edit self, node: Size, id: OperationId, committed: Int?) {
  require node < @peers.size and (committed is none or @peers[node].line.is_held_by(id))
  claim @latest == (committed else old @latest)
  claim if committed is not none { @holder is none }
  claim @budget() <= (old self).budget()
  claim @sets_nobody_back(old self)

  spec was = (old @peers)[node].line
  claim if was.current_hold() == id and was.lock != :open { not @has_deferred_recall() }

  if committed is some(value) { @latest = value }
  if @peers[node].line.is_held_by(id) { @holder = none }
  if @peers[node].line.end_hold(id, committed) is :to_peer(dispatch) {
    send(edit @peers[dispatch.to].order, dispatch.order)
    @recalled = none
  }
}

// A node may forget an object that it has no more use for.
pub fn World.forget(edit self, node: Size) {
  require node < @peers.size
  claim @budget() == (old self).budget()
  claim @sets_nobody_back(old self)

  if @peers[node].line.is_unused() { @peers[node].line = Line.new() }
}

// So may the home, and it then begins again from the initial value.
pub fn World.forget_at_home(edit self) {
  claim @budget() == (old self).budget()
  claim @sets_nobody_back(old self)

  if @home.is_unused() { @home = Entry.new(@initial) }
}

pub fn World.advance_home(edit self) {
  claim never panics
  claim @budget() <= (old self).budget()
  claim @sets_nobody_back(old self)

  dispatch = @home.advance() else return
  if dispatch.order is :forward_read(_) | :forward_write(_) { @recalled = dispatch.to }
  send(edit @peers[dispatch.to].order, dispatch.order)
}

// No message is ever refused, by this method or the two after it.
pub fn World.deliver_request(edit self, node: Size) fails Refusal {
  require node < @peers.size
  claim succeeds and @peers[node].request is none
  claim if (old @peers)[node].request is not none { @budget() < (old self).budget() }
  claim if (old @peers)[node].request is some(sent) {
    every waiter: NodeId {
      if (old self).is_waiting(waiter) {
        @has_helped(waiter, old self, Parcel { peer: node, body: :request(sent) })
      }
    }
  }

  request = @peers[node].request.take() else return
  @home.enqueue(node, request)
}

pub fn World.deliver_reply(edit self, node: Size) fails Refusal {
  require node < @peers.size
  claim succeeds and @peers[node].reply is none
  claim if (old @peers)[node].reply is not none { @budget() < (old self).budget() }
  claim if (old @peers)[node].reply is some(sent) {
    every waiter: NodeId {
      if (old self).is_waiting(waiter) {
        @has_helped(waiter, old self, Parcel { peer: node, body: :reply(sent) })
      }
    }
  }

  reply = @peers[node].reply.take() else return
  @home.accept(node, reply)
}

pub fn World.deliver_order(edit self, node: Size) fails Refusal {
  require node < @peers.size
  claim succeeds and @peers[node].order is none
  claim never panics

  // A node has to use its grant before it takes the next order. Otherwise two writers could take
  // the object from each other forever.
  spec before = (old @peers)[node]
  claim if before.order is not none and before.line.is_at_rest() { @budget() < (old self).budget() }
  claim if before.is_answered() {
    if before.line.is_abandoned {
      @peers[node].line.wait is none
    } else {
      can_complete(@peers[node].line)
    }
  }

  claim if before.order is some(sent) {
    every waiter: NodeId {
      if (old self).is_waiting(waiter) and not (waiter == node and before.is_answered()) {
        @has_helped(waiter, old self, Parcel { peer: node, body: :order(sent) })
      }
    }
  }

  order = @peers[node].order.take() else return
  match @peers[node].line.obey(order) {
    :to_home(reply) => send(edit @peers[node].reply, reply)
    :to_peer(dispatch) => {
      send(edit @peers[dispatch.to].order, dispatch.order)
      @recalled = none
    }
    :silence => {}
  }
}
