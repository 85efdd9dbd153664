// One node's side of one object: its copy, and the local operations that are waiting for one.

import ./messages { Dispatch, NodeId, Order, Refusal, Reply, Request }
import ./printing { as_part }
import ./queue { Queue, without_hold }

// The caller's own number for an operation, which comes back in its completion. It also names a
// hold to `commit` and `give_up`, so no two of a node's holds have the same one at a time.
pub type OperationId = Int

// An idle queue keeps a few slots, which would each have room for a value if that weren't boxed.
pub type Action<V: Owned> = read | write(Box<V>) | evict | hold

pub data Operation<V: Owned> { id: OperationId, action: Action<V> }
pub type Outcome<V: Owned> = read(V) | written(replaced: V) | evicted | held(V)

pub spec fn Operation.is_hold(self, id: OperationId) -> Bool { @id == id and @action is :hold }

Outcome<V: Shown + Owned + Copy> is Shown {
  fn text(self) -> Text {
    match self {
      :read(value) => "read({as_part(value)})"
      :written(replaced) => "written({as_part(replaced)})"
      :evicted => "evicted"
      :held(value) => "held({as_part(value)})"
    }
  }
}

// The node's copy of the object.
pub type Cached<V: Owned> = nothing | shared(V) | exclusive(V)

// What the node has asked the home for, and is still waiting for.
pub type Wait = to_read | to_write | to_evict

// A hold locks each of its objects as it gathers them, and completes once it has them all. It stays
// the oldest operation on each until it ends, which keeps the node's later ones waiting.
pub type Lock = open | gathering | completed

// The home's order to let another node read or write a locked object, which waits for its hold to
// end.
pub type Recall = for_reader(NodeId) | for_writer(NodeId)

pub type Line<V: Owned + Copy> {
  pub readonly cached: Cached<V> = :nothing,
  pub readonly wait: Wait? = none,
  // Whether that wait was for a hold that's been given up. A request can't be called back, so the
  // grant will still come, and the node can't ask for anything else, or evict, until it has.
  pub readonly is_abandoned: Bool = false,
  pub readonly operations: Queue<V> = Queue.new(),
  pub readonly lock: Lock = :open,
  pub readonly deferred: Recall? = none,
}
  claim if @is_abandoned {
    @wait == :to_write
  } else if @wait is some(wait) {
    is_for_oldest(wait, @operations.items())
  }
  claim @wait != :to_write or @cached is not :exclusive(_)
  claim if @lock == :open {
    @deferred is none
  } else {
    @cached is :exclusive(_) and @wait is none and @operations.first()?.action is some(:hold)
  }
  // Only an operation's request brings a node back to an object.
  claim every pub method {
    if (old self).is_detached() { @is_detached() or (@cached is :nothing and @has_asked()) }
  }

// A node's lines. They're boxed, so that the map's spare room doesn't grow with the value.
pub type Lines<K: Key + Owned + Copy, V: Owned + Copy> = Map<K, Box<Line<V>>>

spec fn is_for_oldest<V: Owned>(wait: Wait, operations: [Operation<V>]) -> Bool {
  operations.size > 0 and match operations[0].action {
    :read => wait == :to_read
    :write(_) | :hold => wait == :to_write
    :evict => wait == :to_evict
  }
}

pub type Progress<V: Owned> = completed(OperationId, Outcome<V>) | asked(Request<V>)

// What a node sends when it has carried out an order.
pub type Response<V: Owned> = to_home(Reply<V>) | to_peer(Dispatch<V>) | silence

// What a node may do with an object without asking.
pub type Access = no_access | read_only | read_write

pub fn Line.new() -> Line<V> { Line {} }

pub fn Line.access(self) -> Access {
  // A copy that's being evicted is only kept to answer a recall. The home may have forgotten it.
  if @wait == :to_evict { return :no_access }
  match @cached {
    :nothing => :no_access
    :shared(_) => :read_only
    :exclusive(_) => :read_write
  }
}

// Whether the node has a copy that it can read, or a given-up hold's grant is bringing it one.
pub fn Line.has_something_to_evict(self) -> Bool { @access() != :no_access or @is_abandoned }

// Whether the node has no copy, and has asked for none.
pub spec fn Line.is_detached(self) -> Bool { @cached is :nothing and @wait is none }

// Whether this is as good as a new Line, so that there's no need to keep it.
pub fn Line.is_unused(self) -> Bool {
  claim result == (@access() == :no_access and @operations.is_empty() and not @is_abandoned)

  @cached is :nothing and @wait is none and @operations.is_empty()
}

pub fn Line.submit(edit self, take operation: Operation<V>) {
  claim identical(@operations.items(), (old @operations).items() + [old operation])
  claim @hold_ids()
    == (old self).hold_ids() + if operation.action is :hold { [operation.id] } else { [] }
  claim if not (old @operations).is_empty() {
    @current_hold() == (old self).current_hold() and @is_at_rest() == (old self).is_at_rest()
  }

  @operations.push(operation)
}

// The id of the oldest operation, if that's a hold.
pub fn Line.current_hold(self) -> OperationId? {
  oldest = try @operations.first()
  if oldest.action is :hold { oldest.id } else { none }
}

// The holds among the operations, oldest first.
pub spec fn Line.hold_ids(self) -> [OperationId] {
  claim if @current_hold() is some(id) { result.size > 0 and result[0] == id }
  claim result.size <= @operations.items().size

  ids_of_holds(@operations.items())
}

// This is true of every line of a Node, which refuses a hold whose id is in use.
pub spec fn Line.has_distinct_holds(self) -> Bool { @hold_ids().all_distinct(id => id) }

spec fn ids_of_holds<V: Owned + Copy>(operations: [Operation<V>]) -> [OperationId] {
  opaque

  operations.filter(operation => operation.action is :hold).map(operation => operation.id)
}

pub spec fn without_id(ids: [OperationId], id: OperationId) -> [OperationId] {
  ids.filter(other => other != id)
}

proof fn only_its_id_goes<V: Owned + Copy>(operations: [Operation<V>], id: OperationId) {
  decreases operations.size
  claim ids_of_holds(without_hold(operations, id)) == without_id(ids_of_holds(operations), id)
  claim if operations.size > 0 and not operations[0].is_hold(id) {
    identical(without_hold(operations, id).first(), operations.first())
  }

  claim if not ids_of_holds(operations).has(id) {
    identical(without_hold(operations, id), operations)
  }

  claim if operations.size > 0
      and operations[0].is_hold(id)
      and ids_of_holds(operations).all_distinct(each => each) {
    identical(without_hold(operations, id), operations[1..])
  }

  if operations.size > 0 { only_its_id_goes(operations[1..], id) }
}

pub proof fn lists_every_hold<V: Owned + Copy>(line: Line<V>, id: OperationId) {
  require not line.hold_ids().has(id)
  claim every operation in line.operations.items() { not operation.is_hold(id) }
}

// Whether the oldest operation is waiting for a request of its own.
pub fn Line.has_asked(self) -> Bool { @wait is not none and not @is_abandoned }

// Whether the current hold has locked the object, or has asked for it.
pub spec fn Line.is_claimed(self) -> Bool {
  @lock != :open or (@current_hold() is not none and @has_asked())
}

// Whether `advance` has nothing to do until another operation, an order or a hold's end comes.
// Only claims and proofs use this, and `advance` mustn't, since it's checked against it.
pub fn Line.is_at_rest(self) -> Bool {
  if @has_asked() { return true }
  oldest = @operations.first() else return true
  match oldest.action {
    :read => @is_abandoned and @cached is :nothing
    :write(_) | :evict => @is_abandoned
    :hold => true
  }
}

// An upper limit on how often `advance` can do something before an operation or order arrives.
pub spec fn Line.steps_left(self) -> Int {
  if @has_asked() { 0 } else { @operations.items().size }
}

// Completes the oldest operation, or asks the home for what it lacks. Returns none if there's
// nothing to do, or if that's a hold, whose steps depend on its other objects.
pub fn Line.advance(edit self) -> Progress<V>? {
  claim terminates
  claim never panics

  // Operations complete in the order that they were submitted, and each only once.
  spec waiting = (old @operations).items()
  claim if result is some(:completed(id, _)) {
    waiting.size > 0 and id == waiting[0].id and identical(@operations.items(), waiting[1..])
  } else {
    identical(@operations.items(), waiting)
  }

  // The rules are stated in terms of `access`, so it must never understate what a node can do.
  claim if result is some(:completed(_, :read(_))) { (old self).access() != :no_access }
  claim if result is some(:completed(_, :written(_))) { (old self).access() == :read_write }

  claim if result is some(:completed(_, :evicted)) { @is_detached() }
  claim @hold_ids() == (old self).hold_ids() and @is_claimed() == (old self).is_claimed()
  claim (result is none) == (old self).is_at_rest()
  claim if result is none {
    identical(self, old self)
  } else {
    @steps_left() < (old self).steps_left()
  }

  if @has_asked() { return none }
  operation = try @operations.first()

  // Until a given-up hold's grant has come, only a read that has a copy can go on.
  outcome: Outcome<V> = match operation.action {
    :read => match @cached {
      :shared(value) | :exclusive(value) => :read(value)
      :nothing if @is_abandoned => return none
      :nothing => return @ask(:to_read, :read)
    }
    :write(new_value) => match edit @cached {
      :exclusive(value) => :written(replace(edit value, new_value))
      :shared(_) | :nothing if @is_abandoned => return none
      :shared(_) | :nothing => return @ask(:to_write, :write)
    }
    :evict if @is_abandoned => return none
    :evict => match @cached {
      :nothing => :evicted
      :shared(_) => return @ask(:to_evict, :release)
      :exclusive(value) => return @ask(:to_evict, :write_back(value))
    }
    :hold => return none
  }

  completed = operation.id
  @operations.drop_oldest()
  :completed(completed, outcome)
}

// Whether the line is as it was, but for any steps of `gather` and `complete_hold`.
pub spec fn Line.follows(self, before: Line<V>) -> Bool {
  has_stepped = @current_hold() is not none and before.wait is none and match (before.lock, @lock) {
    (:open, :open) => @wait == :to_write and @cached is not :exclusive(_)
    (:open, _) | (:gathering, :completed) => @wait is none and @cached is :exclusive(_)
    else => false
  }

  identical(@cached, before.cached)
    and identical(@operations, before.operations)
    and @deferred == before.deferred
    and @is_abandoned == before.is_abandoned
    and (has_stepped or (@wait == before.wait and @lock == before.lock))
}

// Locks the object for the current hold, if the node is the writer. Otherwise the grant will lock
// it, and this returns true if the caller has to ask the home for that. An abandoned grant locks
// nothing, so after one this has to be called again.
pub fn Line.gather(edit self) -> Bool {
  claim @follows(old self) and result == (@wait != old @wait)

  if @current_hold() is none or @lock != :open or @wait is not none { return false }
  if @cached is :exclusive(_) { @lock = :gathering } else { @wait = :to_write }
  @lock == :open
}

// Completes a hold if it has gathered the object, and returns the value. It only does so once.
pub fn Line.complete_hold(edit self, id: OperationId) -> V? {
  claim @follows(old self)

  if @current_hold() != id { return none }
  (:gathering, :exclusive(value)) = (@lock, @cached) else return none
  @lock = :completed
  some(value)
}

pub fn Line.is_held_by(self, id: OperationId) -> Bool {
  @lock == :completed and @current_hold() == id
}

// Takes a hold out of the line, wherever it is. A commit passes the value to write, and giving up
// passes none. A recall that was waiting for the hold is answered here, before any of the node's
// own operations can go on.
pub fn Line.end_hold(edit self, id: OperationId, take committed: V?) -> Response<V> {
  spec before = (old @operations).items()
  claim if (old self).has_distinct_holds() {
    identical(@operations.items(), without_hold(before, id))
      and @hold_ids() == without_id((old self).hold_ids(), id)
  }

  claim @wait == old @wait
  claim if (old self).current_hold() == id {
    identical(@operations.items(), before[1..]) and not @is_claimed()
  } else {
    identical(@operations.first(), (old @operations).first())
  }

  // Giving up leaves the copy as it is, unless a recall was waiting.
  claim if (old committed) is none and (old @deferred) is none {
    identical(@cached, old @cached) and result is :silence
  }

  proof only_its_id_goes(@operations.items(), id)
  if @current_hold() != id {
    @operations.remove_hold(id)
    return :silence
  }

  // Only a completed hold is ever committed. A `proved require` of that would have every importer's
  // release prove parts of this package again.
  if @lock == :completed and take committed is some(value) { @cached = :exclusive(value) }

  recall = @deferred.take()
  @lock = :open
  @is_abandoned = @wait is not none
  @operations.drop_oldest()
  if recall is some(waiting) { @pass_on(waiting) } else { :silence }
}

fn Line.ask(edit self, wait: Wait, take request: Request<V>) -> Progress<V> {
  proved require is_for_oldest(wait, @operations.items()) and @lock == :open and not @is_abandoned
  proved require wait != :to_write or @cached is not :exclusive(_)

  @wait = wait
  :asked(request)
}

// Carries out an order. A recall is answered at once, even if the node is waiting for a request of
// its own, since the home may not serve that request until it has the answer. Only a lock makes
// it wait, and a node has no request for an object that it has locked.
pub fn Line.obey(edit self, take order: Order<V>) -> Response<V> fails Refusal {
  claim identical(@operations, old @operations)

  // No order takes a locked object away.
  spec was_locked = old @lock != :open
  claim if was_locked {
    @lock == old @lock and identical(@cached, old @cached) and (fails or result is :silence)
  } else if succeeds and (old order) is :invalidate | :forward_write(_) | :evicted {
    @cached is :nothing
  }

  // These hold for a stray order too, which the proofs about a whole cluster never see.
  spec was_writer = (old @cached) is :exclusive(_)
  claim if @cached is :exclusive(_) { was_writer or old @wait == :to_write }
  claim if succeeds and result is :to_peer(_) { was_writer }
  claim if succeeds and was_writer {
    result is :to_peer(_) or old @wait == :to_evict or was_locked
  }

  claim if succeeds and result is :silence { old @wait == :to_evict or @deferred is not none }

  // A grant only locks the object for the hold that asked for it.
  claim @is_claimed() == (old self).is_claimed()

  // A wait only ends with what it was for.
  claim @wait == old @wait or match old @wait {
    some(:to_read) => @cached is :shared(_)
    some(:to_write) => @cached is :exclusive(_)
    some(:to_evict) => @cached is :nothing
    none => false
  }

  match (order, @cached, @wait) {
    (:grant_read(value), :nothing, :to_read) => @install(:shared(value), :received)
    (:share(value), :nothing, :to_read) => @install(:shared(value), :received_from_owner(value))
    (:grant_write(value), :nothing, :to_write) | (:upgrade, :shared(value), :to_write) => {
      // A hold that didn't ask may not have reached this object, and has to lock its keys in order.
      is_for_hold = @current_hold() is not none and not @is_abandoned
      response = @install(:exclusive(value), :received)
      if is_for_hold { @lock = :gathering }
      response
    }
    (:invalidate, :shared(_), _) => @yield_to(:nothing, :to_home(:invalidated))
    (:forward_read(to), :exclusive(_), _) => @recall(:for_reader(to))
    (:forward_write(to), :exclusive(_), _) => @recall(:for_writer(to))
    (:evicted, _, :to_evict) => {
      @cached = :nothing
      @wait = none
      :silence
    }
    else => fail :unexpected
  }
}

fn Line.recall(edit self, recall: Recall) -> Response<V> fails Refusal {
  proved require @cached is :exclusive(_)

  if @lock == :open { return @pass_on(recall) }

  // The home serves one request at a time, so a second recall can only be a stray.
  if @deferred is not none { fail :unexpected }
  @deferred = recall
  :silence
}

// Answers a recall with the only copy.
fn Line.pass_on(edit self, recall: Recall) -> Response<V> {
  proved require @lock == :open and @cached is :exclusive(_)

  :exclusive(value) = replace(edit @cached, :nothing) else return :silence
  match recall {
    :for_reader(to) => @yield_to(:shared(value), :to_peer(Dispatch { to, order: :share(value) }))
    :for_writer(to) => @yield_to(:nothing, :to_peer(Dispatch { to, order: :grant_write(value) }))
  }
}

fn Line.install(edit self, take granted: Cached<V>, take reply: Reply<V>) -> Response<V> {
  proved require @lock == :open

  @cached = granted
  @wait = none
  @is_abandoned = false
  :to_home(reply)
}

fn Line.yield_to(edit self, take kept: Cached<V>, take response: Response<V>) -> Response<V> {
  proved require @lock == :open and (@wait is none or kept is not :exclusive(_))

  @cached = kept
  response
}
