import coherence { Completion, Message, Node, NodeId }
import ./cluster { Cluster, initial }

test "a first read waits for a copy from the home" {
  var cluster = Cluster(2)
  first = cluster.read(1, key: 0)
  cluster.deliver(from: 1, to: 0)
  expect cluster.outcome(first) is none
  cluster.deliver(from: 0, to: 1)
  expect cluster.outcome(first) == :read(initial)
}

test "a node with a copy reads without a message" {
  var cluster = Cluster(2)
  cluster.read(1, key: 0)
  cluster.settle()
  second = cluster.read(1, key: 0)
  expect cluster.outcome(second) == :read(initial) and cluster.in_flight.is_empty()
}

test "reads that wait together share one request, and complete in order" {
  var cluster = Cluster(2)
  for _ in 0..3 { cluster.read(1, key: 0) }
  expect cluster.settle() == 3
  expect cluster.completed.map(completion => completion.id) == [0, 1, 2]
}

test "a home serves requests in the order that they arrived, and its own among them" {
  var cluster = Cluster(4)
  for node in 0..4 { cluster.read(node, key: 0) }
  for node in [2, 3, 0, 1] { cluster.deliver(from: node, to: 0) }
  cluster.settle()
  expect cluster.completed.map(completion => completion.id) == [2, 3, 0, 1]
}

test "a slow object doesn't hold up another with the same home" {
  var cluster = Cluster(2)
  slow = cluster.read(1, key: 0)
  quick = cluster.read(1, key: 2)
  cluster.deliver_at(1)
  cluster.deliver_at(1)
  expect cluster.outcome(quick) == :read(initial) and cluster.outcome(slow) is none
}

fn home_of(key: Int) -> NodeId { key }

fn settle(
  edit nodes: List<Node<Int, Int>>,
  take in_flight: List<Message<Int, Int>>,
) -> List<Completion<Int, Int>> {
  var completed = List<Completion<Int, Int>>()
  while in_flight.pop() is some(message) {
    effects = nodes[message.to].receive(message)
    in_flight.extend(effects.messages)
    completed.extend(effects.completed)
  }

  completed
}

test "an unwritten object holds its home's initial value, and not its reader's" {
  var nodes = List.filled_by(2, id => Node<Int, Int>.new(id, home_of, initial: 100 + id))
  key = each(0, 1)
  request = nodes[each(0, 1)].read(id: 7, key).messages
  expect settle(edit nodes, request) == [Completion { id: 7, key, outcome: :read(100 + key) }]
}

test "two operations with the same id both complete with it" {
  var nodes = List.filled_by(2, id => Node<Int, Int>.new(id, home_of, initial: 0))
  id = each(0, Int.min_value(), Int.max_value())
  sent = nodes[1].write(id, key: 0, value: 5).messages + nodes[1].read(id, key: 0).messages
  expect settle(edit nodes, sent) == [
    Completion { id, key: 0, outcome: :written(0) },
    Completion { id, key: 0, outcome: :read(5) },
  ]
}
