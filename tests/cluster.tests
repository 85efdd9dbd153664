// A cluster for tests, whose network delivers messages only when a test says so. After every call,
// it checks the nodes against a model with one plain value for each object.

import coherence { Access, Completion, Effects, Message, Node, NodeId, OperationId, Outcome }

pub type Action = read | write(Text) | evict | hold
pub data Pending { id: OperationId, node: NodeId, key: Int, action: Action }
pub data Hold { node: NodeId, keys: List<Int> }

pub data Cluster {
  nodes: List<Node<Int, Text>>,
  in_flight: List<Message<Int, Text>> = [],
  completed: List<Completion<Int, Text>> = [],
  next_id: OperationId = 0,
  messages_sent: Int = 0,
  messages_allowed: Int = 0,
  // The model: the operations that haven't completed, oldest first, and the latest completed
  // writes. A hold is pending on each of its objects until it's committed or given up.
  pending: List<Pending> = [],
  latest: Map<Int, Text> = Map(),
  written: Set<Int> = Set(),
  holds: Map<OperationId, Hold> = Map(),
  // The holds that have completed and haven't ended yet.
  held: List<OperationId> = [],
  // The requests to write that haven't been granted, and those of them whose hold was given up.
  ungranted: Set<(NodeId, Int)> = Set(),
  abandoned: Set<(NodeId, Int)> = Set(),
  // What each node has asked for, until it evicts that, or is idle and no longer lists it.
  wanted: Set<(NodeId, Int)> = Set(),
}

pub const initial = "initial"

fn home_of(key: Int, size: Int) -> NodeId { key % size }

fn new_node(id: NodeId, size: Int) -> Node<Int, Text> {
  Node<Int, Text>.new(id, home_of(_, size), initial)
}

pub fn Cluster.new(size: Size) -> Cluster {
  Cluster { nodes: List.filled_by(size, id => new_node(id, size)) }
}

// Replaces a node by a new one with the same id.
pub fn Cluster.restart(edit self, node: NodeId) { @nodes[node] = new_node(node, @nodes.size) }

pub fn Cluster.read(edit self, node: NodeId, key: Int) -> ignorable OperationId {
  @begin(node, key, :read)
}

pub fn Cluster.write(edit self, node: NodeId, key: Int, value: Str) -> ignorable OperationId {
  @begin(node, key, :write(value))
}

pub fn Cluster.evict(edit self, node: NodeId, key: Int) -> ignorable OperationId {
  @begin(node, key, :evict)
}

pub fn Cluster.begin(edit self, node: NodeId, key: Int, action: Action) -> ignorable OperationId {
  id = @next_id
  had = @nodes[node].access(key)
  effects = match action {
    :read => @nodes[node].read(id, key)
    :write(value) => @nodes[node].write(id, key, value)
    :evict => @nodes[node].evict(id, key)
    :hold => return @hold(node, [key])
  }

  @add_pending(id, node, [key], action)
  @record(node, [key], effects)
  @expect_copy_kept(node, key, had)
  id
}

pub fn Cluster.hold(edit self, node: NodeId, keys: [Int]) -> ignorable OperationId {
  id = @next_id
  @hold_as(id, node, keys)
  id
}

pub fn Cluster.hold_as(edit self, id: OperationId, node: NodeId, keys: [Int]) {
  @holds[id] = Hold { node, keys }
  @add_pending(id, node, keys, :hold)
  @record(node, keys, @nodes[node].hold(id, keys))
}

fn Cluster.add_pending(edit self, id: OperationId, node: NodeId, keys: [Int], action: Action) {
  for key in keys { @pending.push(Pending { id, node, key, action }) }
  @next_id += 1
  @messages_allowed += 6 * keys.size
}

pub fn Cluster.commit(edit self, id: OperationId, values: List<Text>) {
  @held.remove(@held.find(id) else panic("hold {id} hasn't completed"))
  Hold { node, keys } = @holds.swap_remove(id) else panic("hold {id} wasn't begun")
  for at, key in keys {
    @pending.remove(@oldest(node, key))
    @set_latest(node, key, values[at])
  }

  had = keys.map(key => @nodes[node].access(key))
  @record(node, keys, @nodes[node].commit(id, values))
  for at, key in keys { @expect_copy_kept(node, key, had[at]) }
}

pub fn Cluster.give_up(edit self, id: OperationId) {
  @held.retain(other => other != id)
  Hold { node, keys } = @holds.swap_remove(id) else panic("hold {id} wasn't begun")
  for key in keys {
    if @pending[@oldest(node, key)].id != id { continue }
    if @ungranted.has((node, key)) { @abandoned.add((node, key)) }

    // A home keeps what it has granted for writing, just as if it had been written.
    if @ungranted.has((node, key)) or @nodes[node].access(key) == :read_write { @written.add(key) }
  }

  @pending.retain(operation => operation.id != id)
  had = keys.map(key => @nodes[node].access(key))
  @record(node, keys, @nodes[node].give_up(id))
  for at, key in keys { @expect_copy_kept(node, key, had[at]) }
}

fn Cluster.record(edit self, node: NodeId, keys: [Int], effects: Effects<Int, Text>) {
  // A call is about its own objects, and those of the node's holds.
  var touched = Set.of(keys)
  for _, hold in @holds {
    if hold.node == node { touched.extend(hold.keys) }
  }

  expect effects.messages.all(message => message.from == node and touched.has(message.key))
  @in_flight.extend(effects.messages)
  @messages_sent += effects.messages.size
  expect @messages_sent <= @messages_allowed

  for completion in effects.completed {
    expect touched.has(completion.key)
    @complete(node, completion)
  }

  @record_holds(effects.completed)
  @record_requests(effects.messages)
  expect effects.messages.all(
    sent => sent.body is not :order(_) or @wanted.has((sent.to, sent.key))
  )
  for key in touched {
    access = @access(key)
    if access.has(:read_write) { expect access.count(each => each != :no_access) == 1 }

    // A read that's next in line never waits while the node has a copy.
    next = @pending.first_where(operation => operation.node == node and operation.key == key)
    if next?.action == :read { expect access[node] == :no_access }

    // Nothing comes to a node that has evicted an object, or that's idle and doesn't list it.
    if not @wanted.has((node, key)) or (next is none and not @nodes[node].cached_keys().has(key)) {
      @expect_left_alone(node, key)
      @wanted.swap_remove((node, key))
    }

    // An operation only ever waits for a message about its own object, or for a hold of it.
    if not @in_flight.any(message => message.key == key)
        and not @holds.any((_, hold) => hold.keys.has(key)) {
      expect not @pending.any(operation => operation.key == key)
    }
  }

  // Holds never deadlock.
  if @in_flight.is_empty() and @held.is_empty() { expect @pending.is_empty() }
}

fn Cluster.expect_left_alone(self, node: NodeId, key: Int) {
  expect @nodes[node].access(key) == :no_access and not @ungranted.has((node, key))
  expect not @in_flight.any(sent => sent.to == node and sent.key == key and sent.body is :order(_))
}

// A hold completes in one call, as soon as its node is the writer of all its objects and has no
// earlier operation on them. That then stays so.
fn Cluster.record_holds(edit self, completed: [Completion<Int, Text>]) {
  for id, hold in @holds {
    keys = completed.filter(completion => completion.id == id).map(completion => completion.key)
    if not keys.is_empty() {
      expect keys == hold.keys and not @held.has(id)
      @held.push(id)
    }

    expect @held.has(id) == hold.keys.all(key => {
      @nodes[hold.node].access(key) == :read_write and @pending[@oldest(hold.node, key)].id == id
    })
  }
}

// A node only asks for what its oldest operation on the object needs.
fn Cluster.record_requests(edit self, messages: [Message<Int, Text>]) {
  for message in messages {
    :request(request) = message.body else continue
    @wanted.add((message.from, message.key))
    match @pending[@oldest(message.from, message.key)].action {
      :read => expect request == :read
      :write(_) | :hold => expect request == :write and @ungranted.add((message.from, message.key))
      :evict => expect request is :release | :write_back(_)
    }
  }
}

// A node only loses a right because it's evicting, or because another node needs it to.
fn Cluster.expect_copy_kept(self, node: NodeId, key: Int, had: Access) {
  has = @nodes[node].access(key)
  if has == had or had == :no_access or has == :read_write { return }

  waiting = @pending.filter(operation => operation.key == key)
  others = waiting.filter(operation => operation.node != node)
  if has == :read_only {
    expect others.any(operation => operation.action is :read)
  } else {
    is_evicting = waiting.first_where(operation => operation.node == node)?.action == :evict
    is_abandoned = @abandoned.any(request => request.0 != node and request.1 == key)
    expect is_evicting
      or is_abandoned
      or others.any(operation => operation.action is :write(_) | :hold)
  }
}

// The position of a node's oldest pending operation on an object.
fn Cluster.oldest(self, node: NodeId, key: Int) -> Int {
  position = @pending.find_where(operation => operation.node == node and operation.key == key)
  position else panic("node {node} has no operation on {key}")
}

fn Cluster.complete(edit self, node: NodeId, completion: Completion<Int, Text>) {
  key = completion.key
  oldest = @oldest(node, key)
  operation = copy @pending[oldest]
  expect completion.id == operation.id
  if operation.action != :hold { @pending.remove(oldest) }
  if operation.action != :evict { expect not @held.any(id => @holds[id].keys.has(key)) }

  value = copy @latest.get_or_insert(key, initial)
  match operation.action {
    :read => expect completion.outcome == :read(value)
    :write(new_value) => {
      expect completion.outcome == :written(value)
      @set_latest(node, key, new_value)
    }
    :evict => {
      expect completion.outcome == :evicted
      @wanted.swap_remove((node, key))
    }
    :hold => expect completion.outcome == :held(value)
  }

  @completed.push(completion)
}

fn Cluster.set_latest(edit self, node: NodeId, key: Int, value: Str) {
  expect @nodes.all(other => other.id == node or other.access(key) == :no_access)
  @latest[key] = value
  @written.add(key)
}

pub fn Cluster.deliver_at(edit self, position: Int) {
  message = @in_flight.remove(position)
  if message.body is :order(:grant_write(_) | :upgrade) {
    expect @ungranted.swap_remove((message.to, message.key))
    @abandoned.swap_remove((message.to, message.key))
  }

  had = @nodes[message.to].access(message.key)
  @record(message.to, [message.key], @nodes[message.to].receive(message))
  @expect_copy_kept(message.to, message.key, had)
}

// Delivers the oldest message from one node to another.
pub fn Cluster.deliver(edit self, from: NodeId, to: NodeId) {
  position = @in_flight.find_where(message => message.from == from and message.to == to)
  @deliver_at(position else panic("no message is on its way from {from} to {to}"))
}

// Delivers messages, oldest first, until none are left.
pub fn Cluster.settle(edit self) {
  while not @in_flight.is_empty() { @deliver_at(0) }
}

pub fn Cluster.outcome(self, id: OperationId) -> Outcome<Text>? {
  @completed.first_where(completion => completion.id == id)?.outcome
}

pub fn Cluster.access(self, key: Int) -> List<Access> { @nodes.map(node => node.access(key)) }

// Reads an object, and delivers every message.
pub fn Cluster.fetch(edit self, node: NodeId, key: Int) -> ignorable Text {
  id = @read(node, key)
  @settle()
  some(:read(value)) = @outcome(id) else panic("the read didn't complete")
  value
}

// Writes an object, and delivers every message.
pub fn Cluster.store(edit self, node: NodeId, key: Int, value: Str) {
  @write(node, key, value)
  @settle()
}
