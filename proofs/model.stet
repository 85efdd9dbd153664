// What an object should look like to one node's user: a plain variable, on which that node's
// operations take effect one at a time, in the order that they were begun. From a hold's completion
// to its end, no read, write or other hold of it can complete on any node.

import /coherence { Completion }
import /protocol/line { Operation, OperationId }
import /protocol/messages { NodeId }
import /protocol/queue { without_hold }

// A hold is pending until it's committed or given up.
pub spec data Model { node: NodeId, value: Int, holder: NodeId?, pending: List<Operation<Int>> }

pub spec fn Model.begin(self, operation: Operation<Int>) -> Model {
  Model { ..self, pending: @pending + [operation] }
}

// Returns none unless this hold of the node's has completed.
pub spec fn Model.commit(self, id: OperationId, value: Int) -> Model? {
  oldest = try @pending.first()
  if @holder != @node or oldest.id != id or oldest.action is not :hold { return none }
  Model { ..self, value, holder: none, pending: @pending[1..] }
}

pub spec fn Model.give_up(self, id: OperationId) -> Model {
  was_holding = @holder == @node and @pending.first()?.is_hold(id) == true
  Model {
    ..self,
    holder: if was_holding { none } else { @holder },
    pending: without_hold(@pending, id),
  }
}

pub spec fn Model.end_hold(self, id: OperationId, committed: Int?) -> Model? {
  if committed is some(value) { @commit(id, value) } else { @give_up(id) }
}

pub spec fn Model.has_hold(self, id: OperationId) -> Bool {
  any operation in @pending { operation.is_hold(id) }
}

// Returns none unless each completion is of the oldest pending operation, with the right outcome.
pub spec fn Model.complete(self, completed: [Completion<Int, Int>]) -> Model? {
  done = completed.first() else return self
  oldest = try @pending.first()
  if done.id != oldest.id { return none }
  if @holder is not none and done.outcome is not :evicted { return none }
  rest = Model { ..self, pending: @pending[1..] }
  next = match (oldest.action, done.outcome) {
    (:read, :read(seen)) if seen == @value => rest
    (:write(value), :written(replaced)) if replaced == @value => Model { ..rest, value }
    (:evict, :evicted) => rest
    (:hold, :held(seen)) if seen == @value => Model { ..self, holder: @node }
    else => return none
  }

  next.complete(completed[1..])
}

// Every call's completions fit the model, so this is true of each call after a hold is given up,
// until a new hold of the object has the same id.
pub proof fn only_a_pending_hold_completes(
  start: Model,
  completed: [Completion<Int, Int>],
  id: OperationId,
) {
  decreases completed.size
  claim if not start.has_hold(id) and start.complete(completed) is some(end) {
    not end.has_hold(id)
      and every done in completed { done.id != id or done.outcome is not :held(_) }
  }

  if completed.size > 0 and start.complete(completed[..1]) is some(next) {
    only_a_pending_hold_completes(next, completed[1..], id)
  }
}

pub proof fn only_a_write_changes_the_value(start: Model, completed: [Completion<Int, Int>]) {
  decreases completed.size
  claim if start.complete(completed) is some(end) {
    end.value == start.value or any done in completed { done.outcome is :written(_) }
  }

  if completed.size > 0 and start.complete(completed[..1]) is some(next) {
    only_a_write_changes_the_value(next, completed[1..])
  }
}

pub proof fn completes_in_two_parts(
  start: Model,
  first: [Completion<Int, Int>],
  second: [Completion<Int, Int>],
) {
  claim start.complete(first + second) == start.complete(first)?.complete(second)
}
