// What an object should look like to one node's user: a plain variable, on which that node's
// operations take effect one at a time, in the order that they were begun. From a hold's completion
// to its commit, no read, write or other hold of it can complete on any node.

import /coherence { Completion }
import /protocol/line { Operation, OperationId }
import /protocol/messages { NodeId }

// A hold is pending until it's committed.
pub spec data Model { node: NodeId, value: Int, holder: NodeId?, pending: List<Operation<Int>> }

pub spec fn Model.begin(self, operation: Operation<Int>) -> Model {
  Model { ..self, pending: @pending + [operation] }
}

// Returns none unless this hold of the node's has completed.
pub spec fn Model.commit(self, id: OperationId, value: Int) -> Model? {
  oldest = try @pending.first()
  if @holder != @node or oldest.id != id or oldest.action is not :hold { return none }
  Model { ..self, value, holder: none, pending: @pending[1..] }
}

// Returns none unless each completion is of the oldest pending operation, with the right outcome.
pub spec fn Model.complete(self, completed: [Completion<Int, Int>]) -> Model? {
  done = completed.first() else return self
  oldest = try @pending.first()
  if done.id != oldest.id { return none }
  if @holder is not none and done.outcome is not :evicted { return none }
  rest = Model { ..self, pending: @pending[1..] }
  next = match (oldest.action, done.outcome) {
    (:read, :read(seen)) if seen == @value => rest
    (:write(value), :written(replaced)) if replaced == @value => Model { ..rest, value }
    (:evict, :evicted) => rest
    (:hold, :held(seen)) if seen == @value => Model { ..self, holder: @node }
    else => return none
  }

  next.complete(completed[1..])
}

pub proof fn completes_in_two_parts(
  start: Model,
  first: [Completion<Int, Int>],
  second: [Completion<Int, Int>],
) {
  claim start.complete(first + second) == start.complete(first)?.complete(second)
}
