// The tests that look inside a Node. Those that only use its interface are in tests/.

import ./protocol/queue { Queue }
import ./tests/cluster { Action, Cluster }
import ./tests/network { done, with_one_home }

test "a node keeps nothing of a copy that it has evicted" {
  var network = with_one_home(1)
  network.store(0, key: 7, value: 42)
  expect network.nodes[0].lines.size == 1
  for key in [7, 8] { network.finish_eviction(0, key) }
  expect network.nodes[0].lines.is_empty()
}

test "a home forgets an unwritten object in the call that takes in its last reader's eviction" {
  var network = with_one_home(3)
  for reader in [1, 2] { network.fetch(reader, key: 0) }
  network.finish_eviction(1, key: 0)
  network.handle(network.nodes[2].evict(0, key: 0))
  expect network.nodes[0].directory.has(0)
  network.deliver_at(0)
  expect network.nodes[0].directory.is_empty()
}

test "a home forgets an object whose eviction overtook the reader's confirmation" {
  var network = with_one_home(2)
  network.handle(network.nodes[1].read(0, key: 0))
  network.handle(network.nodes[1].evict(1, key: 0))
  for position in [0, 0, 1] { network.deliver_at(position) }
  expect network.in_flight.map(message => message.body) == [:reply(:received)]
  expect network.nodes[0].directory.has(0)
  network.deliver_at(0)
  expect network.nodes[0].directory.is_empty()
}

test "a home keeps an object that was written with the initial value" {
  var network = with_one_home(2)
  expect network.finish(network.nodes[1].write(0, key: 0, value: 7)) == [done(0, 0, :written(7))]
  network.finish_eviction(1, key: 0)
  expect network.nodes[0].directory.has(0)
}

test "a home keeps an object whose commit gave back the initial value" {
  var network = with_one_home(2)
  network.finish(network.nodes[1].hold(1, [0]))
  network.handle(network.nodes[1].commit(1, [7]))
  network.finish_eviction(1, key: 0)
  expect network.nodes[0].directory.has(0)
  expect network.nodes[1].holds.is_empty() and network.nodes[1].lines.is_empty()
}

test "a home keeps just the objects that a given-up hold had asked for" {
  var network = with_one_home(2)
  network.handle(network.nodes[1].hold(1, [0, 1]))
  network.handle(network.nodes[1].give_up(1))
  network.settle()
  network.finish_eviction(1, key: 0)
  expect network.nodes[0].directory.keys() == [0]
  expect network.nodes[1].holds.is_empty() and network.nodes[1].lines.is_empty()
}

test "a stray reply about a forgotten object is refused, and doesn't bring it back" {
  var network = with_one_home(2)
  network.fetch(1, key: 0)
  network.finish_eviction(1, key: 0)
  stray = Message<Int, Int> { from: 1, to: 0, key: 0, body: :reply(:invalidated) }
  expect network.nodes[0].receive(stray) fails :unexpected
  expect network.nodes[0].directory.is_empty() and network.nodes[0].lines.is_empty()
}

// Describes all of a node's state that can affect what happens next, which operation ids can't.
fn describe_node(node: Node<Int, Text>) -> Text {
  lines = node.lines.map((key, each) => {
    operations = waiting_in(each.operations).map(operation => describe_operation(node, operation))
    "{(key, each.cached, each.wait, each.is_abandoned, each.lock, each.deferred, operations)}"
  })

  entries = node.directory.map((key, each) => {
    var backlog = copy each.backlog, requests = List<(NodeId, Request<Text>)>()
    while backlog.pop() is some(request) { requests.push(request) }
    copies = (each.readers.keys().sorted(), each.unacknowledged.keys().sorted())
    "{(key, each.state, each.has_granted_write, copies, requests)}"
  })

  "{lines.sorted()} {entries.sorted()}"
}

fn waiting_in(take queue: Queue<Text>) -> List<Operation<Text>> {
  var waiting = List<Operation<Text>>()
  while queue.first() is some(oldest) {
    waiting.push(oldest)
    queue.drop_oldest()
  }

  waiting
}

fn describe_operation(node: Node<Int, Text>, operation: Operation<Text>) -> Text {
  if operation.action != :hold { return "{operation.action}" }
  begun = node.holds[operation.id]
  "{(begun.keys, begun.reached, begun.locked)}"
}

fn describe(state: Cluster) -> Text {
  in_flight = state.in_flight.map(message => "{message}").sorted()
  "{state.nodes.map(describe_node)} {in_flight} {state.latest.get(0) else cluster.initial}"
}

// An object that nobody has a copy of or is asking for is only kept if it's been granted for
// writing, and then only by its home.
fn expect_nothing_needless(state: Cluster) {
  is_asked_for = not state.pending.is_empty() or not state.abandoned.is_empty()
  if is_asked_for or state.access(0).any(each => each != :no_access) { return }
  for node in state.nodes {
    expect node.lines.is_empty()
    expect node.directory.has(0) == (node.id == 0 and state.written.has(0))
  }
}

// Two values are enough to tell the latest write from any earlier one.
const values: List<Text> = [cluster.initial, "other"]
const plain_actions: List<Action> = [:read, :write(values[0]), :write(values[1]), :evict]

// The states that one delivery, or the end of one hold, leads to.
fn successors_of(state: Cluster, committed: [Text]) -> List<Cluster> {
  var successors = List<Cluster>()
  for position in 0..state.in_flight.size {
    var next = copy state
    next.deliver_at(position)
    successors.push(next)
  }

  for id in state.held {
    for value in committed {
      var next = copy state
      next.commit(id, List.filled(state.holds[id].keys.size, value))
      successors.push(next)
    }
  }

  for id, _ in state.holds {
    var next = copy state
    next.give_up(id)
    successors.push(next)
  }

  successors
}

// Visits every state that one object can reach, however long the run, while no node has more than
// `depth` operations waiting. The cluster checks each step. Returns the number of states.
fn explore(size: Size, depth: Int, actions: [Action]) -> Int {
  var unexplored: List<Cluster> = [Cluster(size)], seen = Set<Text>()
  while unexplored.pop() is some(state) {
    var successors = successors_of(state, values)
    for node in 0..size {
      if state.pending.count(operation => operation.node == node) == depth { continue }
      for action in actions {
        var next = copy state
        next.begin(node, 0, action)
        successors.push(next)
      }
    }

    for edit next in successors {
      expect_nothing_needless(next)
      next.completed.clear()
      if seen.add(describe(next)) { unexplored.push(next) }
    }
  }

  seen.size
}

// The counts only show that the search wasn't cut short.
test "the rules hold in every state of three nodes that each wait for one operation" {
  set_time_limit(120s)
  expect explore(size: 3, depth: 1, plain_actions) > 100_000
}

test "the rules hold in every state of two nodes that each wait for up to two operations" {
  set_time_limit(120s)
  expect explore(size: 2, depth: 2, plain_actions) > 50_000
}

test "the rules hold in every state of two such nodes that also hold the object, and give up" {
  set_time_limit(480s)
  expect explore(size: 2, depth: 2, plain_actions + [:hold]) > 100_000
}

test "no three holds of three objects deadlock on two nodes, in any order, whichever are given up" {
  set_time_limit(120s)
  overlapping: List<List<Int>> = [[0, 1], [2, 0], [1, 2], [2, 1, 0]]
  var start = Cluster(2)
  for node in [0, 0, 1] { start.hold(node, each(overlapping)) }

  var unexplored: List<Cluster> = [start], seen = Set<Text>()
  while unexplored.pop() is some(state) {
    successors = successors_of(state, ["with {state.holds.size} left"])
    if successors.is_empty() { expect state.nodes.all(node => node.holds.is_empty()) }
    for next in successors {
      if seen.add(describe(next)) { unexplored.push(next) }
    }
  }

  expect seen.size > 50
}
