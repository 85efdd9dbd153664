// Nodes with keys and values of any type, and the messages between them, which are delivered only
// when a test says so. Unlike a Cluster, it checks nothing against a model, so it suits large runs.

import coherence { Completion, Effects, Message, Node, NodeId, OperationId, Outcome }

pub data Network<K: Key + Owned + Copy, V: Owned + Copy> {
  nodes: List<Node<K, V>>,
  in_flight: Deque<Message<K, V>> = Deque(),
  // The completions that haven't been taken yet.
  completed: List<Completion<K, V>> = [],
}

pub fn Network.new(size: Size, take home_of: fn(K) -> NodeId, initial: V) -> Network<K, V> {
  Network { nodes: List.filled_by(size, id => Node<K, V>.new(id, home_of, initial)) }
}

pub fn first_node(_key: Int) -> NodeId { 0 }

// Node 0 is every object's home, and they start at 7. The others' initial value is never to be
// seen.
pub fn with_one_home(size: Size) -> Network<Int, Int> {
  var network = Network<Int, Int>.new(size, first_node, initial: 9)
  network.nodes[0] = Node<Int, Int>.new(0, first_node, initial: 7)
  network
}

pub fn done<K: Owned, V: Owned>(
  id: OperationId,
  take key: K,
  take outcome: Outcome<V>,
) -> Completion<K, V> {
  Completion { id, key, outcome }
}

// Puts a call's messages on their way, and keeps its completions.
pub fn Network.handle(edit self, take effects: Effects<K, V>) {
  for message in take effects.messages { @in_flight.push_back(message) }
  @completed.append(effects.completed)
}

pub fn Network.deliver_at(edit self, position: Int) {
  message = @in_flight.remove(position)
  @handle(@nodes[message.to].receive(message))
}

// Delivers messages, oldest first, until none are left.
pub fn Network.settle(edit self) {
  while not @in_flight.is_empty() { @deliver_at(0) }
}

pub fn Network.take_completed(edit self) -> List<Completion<K, V>> { @completed.take() }

// Handles a call's effects, delivers every message, and takes the completions.
pub fn Network.finish(edit self, take effects: Effects<K, V>) -> ignorable List<Completion<K, V>> {
  @handle(effects)
  @settle()
  @take_completed()
}

// This and the two after it finish one operation, whose completion has to be the only one to take.
pub fn Network.fetch(edit self, node: NodeId, key: K) -> ignorable V {
  :read(value) = @only_outcome(@nodes[node].read(0, key)) else panic("that wasn't the read")
  value
}

pub fn Network.store(edit self, node: NodeId, key: K, value: V) {
  expect @only_outcome(@nodes[node].write(0, key, value)) is :written(_)
}

pub fn Network.finish_eviction(edit self, node: NodeId, key: K) {
  expect @only_outcome(@nodes[node].evict(0, key)) is :evicted
}

fn Network.only_outcome(edit self, take effects: Effects<K, V>) -> Outcome<V> {
  [only] = @finish(effects) else panic("the operation didn't complete by itself")
  only.outcome
}
