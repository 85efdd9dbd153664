// Four nodes whose objects all start at 100. The home of "a" is node 0, and that of "b" is node 3.

import coherence { Completion, Effects, Message, Node, NodeId, OperationId, Outcome }

pub data Bank {
  nodes: List<Node<Text, Int>>,
  in_flight: Deque<Message<Text, Int>> = Deque(),
  completed: List<Completion<Text, Int>> = [],
}

fn home_of(key: Text) -> NodeId { 3 * (key.bytes.sum(byte => Int(byte)) + 3) % 4 }

expect home_of("a") == 0 and home_of("b") == 3

fn new_node(id: NodeId) -> Node<Text, Int> { Node<Text, Int>.new(id, home_of, initial: 100) }

pub fn Bank.new() -> Bank { Bank { nodes: List.filled_by(4, id => new_node(id)) } }

// Replaces a node by a new one with the same id.
pub fn Bank.restart(edit self, node: NodeId) { @nodes[node] = new_node(node) }

pub fn done(id: OperationId, key: Str, outcome: Outcome<Int>) -> Completion<Text, Int> {
  Completion { id, key, outcome }
}

pub fn Bank.handle(edit self, take effects: Effects<Text, Int>) {
  for message in take effects.messages { @in_flight.push_back(message) }
  @completed.append(effects.completed)
}

pub fn Bank.deliver_at(edit self, position: Int) {
  message = @in_flight.remove(position)
  @handle(@nodes[message.to].receive(message))
}

// Returns the completions that it hasn't returned before.
pub fn Bank.take_completed(edit self) -> List<Completion<Text, Int>> {
  replace(edit @completed, [])
}

// Delivers every message, and takes the completions.
pub fn Bank.finish(
  edit self,
  take effects: Effects<Text, Int>,
) -> ignorable List<Completion<Text, Int>> {
  @handle(effects)
  while not @in_flight.is_empty() { @deliver_at(0) }
  @take_completed()
}

pub fn Bank.fetch(edit self, node: NodeId, key: Str) -> Int {
  [only] = @finish(@nodes[node].read(0, key)) else panic("the read didn't complete by itself")
  :read(value) = only.outcome else panic("something other than the read completed")
  value
}
