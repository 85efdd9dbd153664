// A cluster for large runs, with none of the test cluster's checks. Node 0 is every object's home.

import coherence { Effects, Message, Node, NodeId }

pub data Network {
  nodes: List<Node<Int, Int>>,
  in_flight: Deque<Message<Int, Int>> = Deque(),
  completed: Int = 0,
}

fn home_of(_key: Int) -> NodeId { 0 }

pub fn Network.new(size: Size) -> Network {
  Network { nodes: List.filled_by(size, id => Node<Int, Int>.new(id, home_of, 0)) }
}

pub fn Network.handle(edit self, effects: Effects<Int, Int>) {
  for message in effects.messages { @in_flight.push_back(message) }
  @completed += effects.completed.size
}

pub fn Network.settle(edit self) {
  while @in_flight.pop_front() is some(message) { @handle(@nodes[message.to].receive(message)) }
}
