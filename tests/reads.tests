import coherence { Node, NodeId }
import ./cluster { Cluster, initial }
import ./network { Network, done }

test "a first read waits for a copy from the home" {
  var cluster = Cluster(2)
  first = cluster.read(1, key: 0)
  cluster.deliver(from: 1, to: 0)
  expect cluster.outcome(first) is none
  cluster.deliver(from: 0, to: 1)
  expect cluster.outcome(first) == :read(initial)
}

test "a node with a copy reads without a message" {
  var cluster = Cluster(2)
  cluster.read(1, key: 0)
  cluster.settle()
  second = cluster.read(1, key: 0)
  expect cluster.outcome(second) == :read(initial) and cluster.in_flight.is_empty()
}

test "reads that wait together share one request, and complete in order" {
  var cluster = Cluster(2)
  for _ in 0..3 { cluster.read(1, key: 0) }
  cluster.settle()
  expect cluster.messages_sent == 3
  expect cluster.completed.map(completion => completion.id) == [0, 1, 2]
}

test "a home serves requests in the order that they arrived, and its own among them" {
  var cluster = Cluster(4)
  for node in 0..4 { cluster.read(node, key: 0) }
  for node in [2, 3, 0, 1] { cluster.deliver(from: node, to: 0) }
  cluster.settle()
  expect cluster.completed.map(completion => completion.id) == [2, 3, 0, 1]
}

test "a slow object doesn't hold up another with the same home" {
  var cluster = Cluster(2)
  slow = cluster.read(1, key: 0)
  quick = cluster.read(1, key: 2)
  cluster.deliver_at(1)
  cluster.deliver_at(1)
  expect cluster.outcome(quick) == :read(initial) and cluster.outcome(slow) is none
}

fn home_of(key: Int) -> NodeId { key }

test "an unwritten object holds its home's initial value, and not its reader's" {
  nodes = List.filled_by(2, id => Node<Int, Int>.new(id, home_of, initial: 100 + id))
  var network = Network { nodes }
  key = each(0, 1)
  expect network.finish(network.nodes[each(0, 1)].read(id: 7, key))
    == [done(7, key, :read(100 + key))]
}

test "two operations with the same id both complete with it" {
  var network = Network<Int, Int>.new(2, home_of, initial: 0)
  id = each(0, Int.min_value(), Int.max_value())
  network.handle(network.nodes[1].write(id, key: 0, value: 5))
  expect network.finish(network.nodes[1].read(id, key: 0))
    == [done(id, 0, :written(0)), done(id, 0, :read(5))]
}
