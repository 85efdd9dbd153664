// A cluster for tests, whose network delivers messages only when a test says so.

import coherence { Access, Completion, Effects, Message, Node, NodeId, OperationId, Outcome }

pub data Cluster {
  nodes: List<Node<Int, Text>>,
  in_flight: List<Message<Int, Text>> = [],
  completed: List<Completion<Int, Text>> = [],
  next_id: OperationId = 0,
}

pub const initial = "initial"

fn home_of(key: Int, size: Int) -> NodeId { key % size }

pub fn Cluster.new(size: Size) -> Cluster {
  Cluster { nodes: List.filled_by(size, id => Node<Int, Text>.new(id, home_of(_, size), initial)) }
}

pub fn Cluster.read(edit self, node: NodeId, key: Int) -> ignorable OperationId {
  @begin(@nodes[node].read(@next_id, key))
}

pub fn Cluster.write(edit self, node: NodeId, key: Int, value: Str) -> ignorable OperationId {
  @begin(@nodes[node].write(@next_id, key, value))
}

pub fn Cluster.evict(edit self, node: NodeId, key: Int) -> ignorable OperationId {
  @begin(@nodes[node].evict(@next_id, key))
}

fn Cluster.begin(edit self, take effects: Effects<Int, Text>) -> OperationId {
  @next_id += 1
  @record(effects)
  @next_id - 1
}

fn Cluster.record(edit self, take effects: Effects<Int, Text>) {
  @in_flight.extend(effects.messages)
  @completed.extend(effects.completed)
}

pub fn Cluster.deliver_at(edit self, position: Int) {
  message = @in_flight.remove(position)
  @record(@nodes[message.to].receive(message))
}

// Delivers the oldest message from one node to another.
pub fn Cluster.deliver(edit self, from: NodeId, to: NodeId) {
  position = @in_flight.find_where(message => message.from == from and message.to == to)
  @deliver_at(position else panic("no message is on its way from {from} to {to}"))
}

// Delivers messages until none are left, and returns how many that took.
pub fn Cluster.settle(edit self) -> ignorable Int {
  var count = 0
  while not @in_flight.is_empty() {
    @deliver_at(0)
    count += 1
  }

  count
}

pub fn Cluster.outcome(self, id: OperationId) -> Outcome<Text>? {
  @completed.first_where(completion => completion.id == id)?.outcome
}

pub fn Cluster.access(self, key: Int) -> List<Access> { @nodes.map(node => node.access(key)) }

// Reads an object, and delivers every message.
pub fn Cluster.fetch(edit self, node: NodeId, key: Int) -> ignorable Text {
  id = @read(node, key)
  @settle()
  some(:read(value)) = @outcome(id) else panic("the read didn't complete")
  value
}

// Writes an object, and delivers every message.
pub fn Cluster.store(edit self, node: NodeId, key: Int, value: Str) {
  @write(node, key, value)
  @settle()
}
