// What an object should look like to one node's user: a plain variable, on which that node's
// operations take effect one at a time, in the order that they were begun.

import /coherence { Completion }
import /protocol/line { Operation }

pub spec data Model { value: Int, pending: List<Operation<Int>> }

pub spec fn Model.begin(self, operation: Operation<Int>) -> Model {
  Model { ..self, pending: @pending + [operation] }
}

// Returns none unless each completion is of the oldest pending operation, with the right outcome.
pub spec fn Model.complete(self, completed: [Completion<Int, Int>]) -> Model? {
  done = completed.first() else return self
  oldest = try @pending.first()
  if done.id != oldest.id { return none }
  value = match (oldest.action, done.outcome) {
    (:read, :read(seen)) if seen == @value => @value
    (:write(written), :written(replaced)) if replaced == @value => written
    (:evict, :evicted) => @value
    else => return none
  }

  Model { value, pending: @pending[1..] }.complete(completed[1..])
}
