// One node's side of one object: its copy, and the local operations that are waiting for one.

import ./messages { Order, Refusal, Reply, Request }

// The caller's own number for an operation. It's only handed back when the operation completes.
pub type OperationId = Int

pub type Action = read
pub data Operation { id: OperationId, action: Action }
pub type Outcome<V: Owned> = read(V)

pub type Held<V: Owned> = nothing | shared(V)

// What the node has asked the home for, and is still waiting for.
pub type Wait = to_read

pub type Line<V: Owned + Copy> {
  pub readonly held: Held<V> = :nothing,
  pub readonly wait: Wait? = none,
  pub readonly operations: Deque<Operation> = Deque(),
}

pub type Progress<V: Owned> = completed(OperationId, Outcome<V>) | asked(Request)

pub fn Line.new() -> Line<V> { Line {} }

pub fn Line.submit(edit self, take operation: Operation) { @operations.push_back(operation) }

// Completes the oldest operation, or asks the home for what it lacks. Returns none if there's
// nothing to do until another operation or order arrives.
pub fn Line.advance(edit self) -> Progress<V>? {
  if @wait is not none { return none }
  if @operations.is_empty() { return none }
  match @held {
    :nothing => @ask(:to_read, :read)
    :shared(value) => @complete(:read(value))
  }
}

fn Line.ask(edit self, wait: Wait, take request: Request) -> Progress<V> {
  @wait = wait
  :asked(request)
}

fn Line.complete(edit self, take outcome: Outcome<V>) -> Progress<V> {
  :completed(@operations.remove(0).id, outcome)
}

// Carries out an order, and returns the reply for the home.
pub fn Line.obey(edit self, take order: Order<V>) -> Reply fails Refusal {
  match take order {
    :grant_read(value) => {
      if @wait != :to_read { fail :unexpected }
      @held = :shared(value)
      @wait = none
      :received
    }
  }
}
