import ./cluster { Cluster, initial }

test "a write waits for the last reader's acknowledgment" {
  var cluster = Cluster(4)
  for reader in [1, 2] { cluster.fetch(reader, key: 0) }
  write = cluster.write(3, key: 0, value: "new")
  cluster.deliver(from: 3, to: 0)
  expect cluster.in_flight.map(message => message.to).sorted() == [1, 2]

  cluster.deliver(from: 0, to: 1)
  cluster.deliver(from: 1, to: 0)
  expect cluster.in_flight.map(message => message.to) == [2]

  // The write hasn't completed, so the old value is still the latest.
  read = cluster.read(2, key: 0)
  expect cluster.outcome(read) == :read(initial) and cluster.outcome(write) is none

  cluster.settle()
  expect cluster.outcome(write) == :written(initial)
  expect cluster.access(0) == [:no_access, :no_access, :no_access, :read_write]
}

test "an owner reads and writes without a message" {
  var cluster = Cluster(2)
  cluster.store(1, key: 0, value: "first")
  write = cluster.write(1, key: 0, value: "second")
  read = cluster.read(1, key: 0)
  expect cluster.outcome(write) == :written("first") and cluster.outcome(read) == :read("second")
  expect cluster.in_flight.is_empty()
}

test "a read is forwarded to the owner, and the home gets the value too" {
  var cluster = Cluster(4)
  cluster.store(1, key: 0, value: "new")
  read = cluster.read(2, key: 0)
  for (from, to) in [(2, 0), (0, 1), (1, 2)] { cluster.deliver(from, to) }
  expect cluster.outcome(read) == :read("new")
  expect cluster.access(0) == [:no_access, :read_only, :read_only, :no_access]

  cluster.settle()
  later = cluster.read(3, key: 0)
  for (from, to) in [(3, 0), (0, 3)] { cluster.deliver(from, to) }
  expect cluster.outcome(later) == :read("new")
}

test "a write is forwarded to the owner, which loses its copy" {
  var cluster = Cluster(3)
  cluster.store(1, key: 0, value: "first")
  write = cluster.write(2, key: 0, value: "second")
  for (from, to) in [(2, 0), (0, 1), (1, 2)] { cluster.deliver(from, to) }
  expect cluster.outcome(write) == :written("first")
  expect cluster.access(0) == [:no_access, :no_access, :read_write]
}

test "a reader that becomes the writer isn't sent the value again" {
  var cluster = Cluster(2)
  cluster.fetch(1, key: 0)
  cluster.write(1, key: 0, value: "new")
  cluster.deliver(from: 1, to: 0)
  expect cluster.in_flight.map(message => message.body) == [:order(:upgrade)]
}

test "when two readers both ask to write, the second sees the first one's value" {
  var cluster = Cluster(3)
  for reader in [1, 2] { cluster.fetch(reader, key: 0) }
  loser = cluster.write(1, key: 0, value: "from 1")
  winner = cluster.write(2, key: 0, value: "from 2")
  cluster.deliver(from: 2, to: 0)
  cluster.settle()
  expect cluster.outcome(winner) == :written(initial)
  expect cluster.outcome(loser) == :written("from 2")
  expect cluster.fetch(2, key: 0) == "from 1"
}

test "a read waits behind its own node's write, though the node has a copy" {
  var cluster = Cluster(2)
  cluster.fetch(1, key: 0)
  cluster.write(1, key: 0, value: "new")
  read = cluster.read(1, key: 0)
  expect cluster.outcome(read) is none
  cluster.settle()
  expect cluster.outcome(read) == :read("new")
}
