// A cluster for tests, whose network delivers messages only when a test says so. After every call,
// it checks the nodes against a model with one plain value for each object.

import coherence { Access, Completion, Effects, Message, Node, NodeId, OperationId, Outcome }

pub type Action = read | write(Text) | evict
pub data Pending { id: OperationId, node: NodeId, key: Int, action: Action }

pub data Cluster {
  nodes: List<Node<Int, Text>>,
  in_flight: List<Message<Int, Text>> = [],
  completed: List<Completion<Int, Text>> = [],
  next_id: OperationId = 0,
  messages_sent: Int = 0,
  // The model: the operations that haven't completed, oldest first, and the latest completed
  // writes.
  pending: List<Pending> = [],
  latest: Map<Int, Text> = Map(),
  written: Set<Int> = Set(),
}

pub const initial = "initial"

fn home_of(key: Int, size: Int) -> NodeId { key % size }

pub fn Cluster.new(size: Size) -> Cluster {
  Cluster { nodes: List.filled_by(size, id => Node<Int, Text>.new(id, home_of(_, size), initial)) }
}

pub fn Cluster.read(edit self, node: NodeId, key: Int) -> ignorable OperationId {
  @begin(node, key, :read)
}

pub fn Cluster.write(edit self, node: NodeId, key: Int, value: Str) -> ignorable OperationId {
  @begin(node, key, :write(value))
}

pub fn Cluster.evict(edit self, node: NodeId, key: Int) -> ignorable OperationId {
  @begin(node, key, :evict)
}

pub fn Cluster.begin(edit self, node: NodeId, key: Int, action: Action) -> ignorable OperationId {
  id = @next_id
  @next_id += 1
  @pending.push(Pending { id, node, key, action })
  had = @nodes[node].access(key)
  effects = match action {
    :read => @nodes[node].read(id, key)
    :write(value) => @nodes[node].write(id, key, value)
    :evict => @nodes[node].evict(id, key)
  }

  @record(node, key, effects)
  @expect_copy_kept(node, key, had)
  id
}

fn Cluster.record(edit self, node: NodeId, key: Int, effects: Effects<Int, Text>) {
  expect effects.messages.all(message => message.from == node and message.key == key)
  @in_flight.extend(effects.messages)
  @messages_sent += effects.messages.size
  expect @messages_sent <= 6 * @next_id

  for completion in effects.completed {
    expect completion.key == key
    @complete(node, completion)
  }

  access = @access(key)
  if access.has(:read_write) { expect access.count(each => each != :no_access) == 1 }

  // An operation only ever waits for a message about its own object.
  if not @in_flight.any(message => message.key == key) {
    expect not @pending.any(operation => operation.key == key)
  }
}

// A node only loses a right because it's evicting, or because another node needs it to.
fn Cluster.expect_copy_kept(self, node: NodeId, key: Int, had: Access) {
  has = @nodes[node].access(key)
  if has == had or had == :no_access or has == :read_write { return }

  waiting = @pending.filter(operation => operation.key == key)
  others = waiting.filter(operation => operation.node != node)
  if has == :read_only {
    expect others.any(operation => operation.action is :read)
  } else {
    is_evicting = waiting.first_where(operation => operation.node == node)?.action == :evict
    expect is_evicting or others.any(operation => operation.action is :write(_))
  }
}

fn Cluster.complete(edit self, node: NodeId, completion: Completion<Int, Text>) {
  key = completion.key
  oldest = @pending.find_where(operation => operation.node == node and operation.key == key)
  operation = @pending.remove(oldest else panic("operation {completion.id} wasn't pending"))
  expect completion.id == operation.id

  value = copy @latest.get_or_insert(key, initial)
  match operation.action {
    :read => expect completion.outcome == :read(value)
    :write(new_value) => {
      expect completion.outcome == :written(value)
      expect @nodes.all(other => other.id == node or other.access(key) == :no_access)
      @latest[key] = new_value
      @written.add(key)
    }
    :evict => expect completion.outcome == :evicted
  }

  @completed.push(completion)
}

pub fn Cluster.deliver_at(edit self, position: Int) {
  message = @in_flight.remove(position)
  had = @nodes[message.to].access(message.key)
  @record(message.to, message.key, @nodes[message.to].receive(message))
  @expect_copy_kept(message.to, message.key, had)
}

// Delivers the oldest message from one node to another.
pub fn Cluster.deliver(edit self, from: NodeId, to: NodeId) {
  position = @in_flight.find_where(message => message.from == from and message.to == to)
  @deliver_at(position else panic("no message is on its way from {from} to {to}"))
}

// Delivers messages until none are left, and returns how many that took.
pub fn Cluster.settle(edit self) -> ignorable Int {
  var count = 0
  while not @in_flight.is_empty() {
    @deliver_at(0)
    count += 1
  }

  count
}

pub fn Cluster.outcome(self, id: OperationId) -> Outcome<Text>? {
  @completed.first_where(completion => completion.id == id)?.outcome
}

pub fn Cluster.access(self, key: Int) -> List<Access> { @nodes.map(node => node.access(key)) }

// Reads an object, and delivers every message.
pub fn Cluster.fetch(edit self, node: NodeId, key: Int) -> ignorable Text {
  id = @read(node, key)
  @settle()
  some(:read(value)) = @outcome(id) else panic("the read didn't complete")
  value
}

// Writes an object, and delivers every message.
pub fn Cluster.store(edit self, node: NodeId, key: Int, value: Str) {
  @write(node, key, value)
  @settle()
}
