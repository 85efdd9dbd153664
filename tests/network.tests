// A cluster for large runs, with none of the test cluster's checks. Node 0 is every object's home.

import coherence { Effects, Message, Node, NodeId, Outcome }

pub data Network {
  nodes: List<Node<Int, Int>>,
  in_flight: Deque<Message<Int, Int>> = Deque(),
  completed: List<Outcome<Int>> = [],
}

fn home_of(_key: Int) -> NodeId { 0 }

// Every object starts at 7. The other nodes' initial value should never be seen.
pub fn Network.new(size: Size) -> Network {
  nodes = List.filled_by(size, id => Node<Int, Int>.new(id, home_of, if id == 0 { 7 } else { 9 }))
  Network { nodes }
}

pub fn Network.handle(edit self, effects: Effects<Int, Int>) {
  for message in effects.messages { @in_flight.push_back(message) }
  for completion in effects.completed { @completed.push(completion.outcome) }
}

pub fn Network.settle(edit self) {
  while @in_flight.pop_front() is some(message) { @handle(@nodes[message.to].receive(message)) }
}

pub fn Network.deliver_at(edit self, position: Int) {
  message = @in_flight.remove(position)
  @handle(@nodes[message.to].receive(message))
}

// This and the two after it begin an operation, deliver every message, and return its outcome.
pub fn Network.fetch(edit self, node: NodeId, key: Int) -> ignorable Outcome<Int> {
  @finish(@nodes[node].read(0, key))
}

pub fn Network.store(edit self, node: NodeId, key: Int, value: Int) -> ignorable Outcome<Int> {
  @finish(@nodes[node].write(0, key, value))
}

pub fn Network.discard(edit self, node: NodeId, key: Int) -> ignorable Outcome<Int> {
  @finish(@nodes[node].evict(0, key))
}

fn Network.finish(edit self, effects: Effects<Int, Int>) -> Outcome<Int> {
  earlier = @completed.size
  @handle(effects)
  @settle()
  expect @completed.size == earlier + 1
  @completed.remove(earlier)
}
