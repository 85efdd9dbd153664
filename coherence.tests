// The tests that look inside a Node. Those that only use its interface are in tests/.

import ./tests/cluster { Action, Cluster }

fn only_home(_key: Int) -> NodeId { 0 }

fn Node.settle(edit self, take effects: Effects<K, V>) {
  var in_flight = effects.messages
  while in_flight.pop() is some(message) { in_flight.extend(@receive(message).messages) }
}

test "a node keeps nothing of a copy that it has evicted" {
  var node = Node<Int, Int>.new(0, only_home, 0)
  node.settle(node.write(1, key: 7, value: 42))
  expect node.lines.size == 1
  node.settle(node.evict(2, key: 7))
  node.settle(node.evict(3, key: 8))
  expect node.lines.is_empty()
}

// Describes all of a node's state that can affect what happens next, which operation ids can't.
fn describe_node(node: Node<Int, Text>) -> Text {
  lines = node.lines.map((_, each) => {
    "{(each.held, each.wait, each.operations.map(operation => operation.action))}"
  })

  entries = node.directory.map((_, each) => {
    var backlog = copy each.backlog, requests = List<(NodeId, Request<Text>)>()
    while backlog.pop() is some(request) { requests.push(request) }
    "{(each.state, each.readers.keys().sorted(), each.unacknowledged.keys().sorted(), requests)}"
  })

  "{lines} {entries}"
}

fn describe(state: Cluster) -> Text {
  in_flight = state.in_flight.map(message => "{message}").sorted()
  "{state.nodes.map(describe_node)} {in_flight} {state.latest.get(0) else cluster.initial}"
}

// Visits every state that one object can reach, however long the run, while no node has more than
// `depth` operations waiting. The cluster checks each step. Returns the number of states.
fn explore(size: Size, depth: Int) -> Int {
  // Two values are enough to tell the latest write from any earlier one.
  actions: List<Action> = [:read, :write(cluster.initial), :write("other"), :evict]
  var unexplored: List<Cluster> = [Cluster(size)], seen = Set<Text>()
  while unexplored.pop() is some(state) {
    var successors = List<Cluster>()
    for position in 0..state.in_flight.size {
      var next = copy state
      next.deliver_at(position)
      successors.push(next)
    }

    for node in 0..size {
      if state.pending.count(operation => operation.node == node) == depth { continue }
      for action in actions {
        var next = copy state
        next.begin(node, 0, action)
        successors.push(next)
      }
    }

    for edit next in successors {
      next.completed.clear()
      if seen.add(describe(next)) { unexplored.push(next) }
    }
  }

  seen.size
}

// The counts only show that the search wasn't cut short.
test "the rules hold in every state of three nodes that each wait for one operation" {
  set_time_limit(120s)
  expect explore(size: 3, depth: 1) > 100_000
}

test "the rules hold in every state of two nodes that each wait for up to two operations" {
  set_time_limit(120s)
  expect explore(size: 2, depth: 2) > 50_000
}
