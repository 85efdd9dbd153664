import ./cluster { Cluster, initial }

test "a first read waits for a copy from the home" {
  var cluster = Cluster(2)
  first = cluster.read(1, key: 0)
  cluster.deliver(from: 1, to: 0)
  expect cluster.outcome(first) is none
  cluster.deliver(from: 0, to: 1)
  expect cluster.outcome(first) == :read(initial)
}

test "a node with a copy reads without a message" {
  var cluster = Cluster(2)
  cluster.read(1, key: 0)
  cluster.settle()
  second = cluster.read(1, key: 0)
  expect cluster.outcome(second) == :read(initial) and cluster.in_flight.is_empty()
}

test "reads that wait together share one request, and complete in order" {
  var cluster = Cluster(2)
  for _ in 0..3 { cluster.read(1, key: 0) }
  expect cluster.settle() == 3
  expect cluster.completed.map(completion => completion.id) == [0, 1, 2]
}

test "a home serves requests in the order that they arrived, and its own among them" {
  var cluster = Cluster(4)
  for node in 0..4 { cluster.read(node, key: 0) }
  for node in [2, 3, 0, 1] { cluster.deliver(from: node, to: 0) }
  cluster.settle()
  expect cluster.completed.map(completion => completion.id) == [2, 3, 0, 1]
}

test "a slow object doesn't hold up another with the same home" {
  var cluster = Cluster(2)
  slow = cluster.read(1, key: 0)
  quick = cluster.read(1, key: 2)
  cluster.deliver_at(1)
  cluster.deliver_at(1)
  expect cluster.outcome(quick) == :read(initial) and cluster.outcome(slow) is none
}
