import ./cluster { Cluster, initial }

test "evicting an object with no copy completes at once" {
  var cluster = Cluster(2)
  eviction = cluster.evict(1, key: 0)
  expect cluster.outcome(eviction) == :evicted and cluster.in_flight.is_empty()
}

test "a node that has never used a held object evicts it at once" {
  var cluster = Cluster(3)
  hold = cluster.hold(2, [0])
  cluster.settle()
  eviction = cluster.evict(1, key: 0)
  expect cluster.held == [hold]
  expect cluster.outcome(eviction) == :evicted and cluster.in_flight.is_empty()
}

test "a reader that has evicted its copy isn't asked to invalidate it" {
  var cluster = Cluster(3)
  cluster.fetch(1, key: 0)
  cluster.evict(1, key: 0)
  cluster.settle()
  cluster.write(2, key: 0, value: "new")
  cluster.deliver(from: 2, to: 0)
  expect cluster.in_flight.map(message => message.body) == [:order(:grant_write(initial))]
}

test "an owner's eviction takes the value home" {
  var cluster = Cluster(3)
  cluster.store(1, key: 0, value: "modified")
  eviction = cluster.evict(1, key: 0)
  expect cluster.outcome(eviction) is none and cluster.nodes[1].access(0) == :no_access
  cluster.settle()
  expect cluster.outcome(eviction) == :evicted
  expect cluster.fetch(2, key: 0) == "modified"
}

test "a modified value survives an eviction that crosses a reader's recall" {
  var cluster = Cluster(4)
  cluster.store(1, key: 0, value: "modified")
  eviction = cluster.evict(1, key: 0)
  read = cluster.read(2, key: 0)

  // The write-back reaches the home either just after the recall has left, or after it's over.
  cluster.deliver(from: 2, to: 0)
  if each(true, false) { cluster.deliver(from: 1, to: 0) }
  for (from, to) in [(0, 1), (1, 2), (2, 0)] { cluster.deliver(from, to) }
  expect cluster.outcome(read) == :read("modified") and cluster.outcome(eviction) is none

  cluster.settle()
  expect cluster.outcome(eviction) == :evicted
  expect cluster.access(0) == [:no_access, :no_access, :read_only, :no_access]
  expect cluster.fetch(3, key: 0) == "modified"
}

test "an eviction just after a recall completes while the value is still in a message" {
  var cluster = Cluster(3)
  cluster.store(1, key: 0, value: "modified")
  write = cluster.write(2, key: 0, value: "newer")
  for (from, to) in [(2, 0), (0, 1)] { cluster.deliver(from, to) }
  eviction = cluster.evict(1, key: 0)
  expect cluster.outcome(eviction) == :evicted
  expect cluster.in_flight.map(message => message.body) == [:order(:grant_write("modified"))]

  cluster.settle()
  expect cluster.outcome(write) == :written("modified")
}

test "a late write-back doesn't undo a newer write" {
  var cluster = Cluster(4)
  cluster.store(1, key: 0, value: "older")
  eviction = cluster.evict(1, key: 0)
  write = cluster.write(2, key: 0, value: "newer")
  for (from, to) in [(2, 0), (0, 1), (1, 2), (2, 0)] { cluster.deliver(from, to) }
  expect cluster.outcome(write) == :written("older")

  // The newer value is either still with its writer, or has gone home first.
  if each(true, false) {
    cluster.evict(2, key: 0)
    cluster.deliver(from: 2, to: 0)
  }

  cluster.settle()
  expect cluster.outcome(eviction) == :evicted
  expect cluster.fetch(3, key: 0) == "newer"
}

test "a reader that's evicting still acknowledges an invalidation" {
  var cluster = Cluster(3)
  cluster.fetch(1, key: 0)
  eviction = cluster.evict(1, key: 0)
  write = cluster.write(2, key: 0, value: "new")
  cluster.deliver(from: 2, to: 0)
  cluster.settle()
  expect cluster.outcome(write) == :written(initial) and cluster.outcome(eviction) == :evicted
}

test "a read behind an eviction doesn't use the copy that the home has forgotten" {
  var cluster = Cluster(3)
  cluster.fetch(1, key: 0)
  cluster.evict(1, key: 0)
  cluster.deliver(from: 1, to: 0)
  cluster.write(2, key: 0, value: "new")
  for (from, to) in [(2, 0), (0, 2)] { cluster.deliver(from, to) }
  read = cluster.read(1, key: 0)
  cluster.settle()
  expect cluster.outcome(read) == :read("new")
}

test "a node lists the copies that it could evict" {
  var cluster = Cluster(2)
  for key in [0, 1] { cluster.fetch(1, key) }
  cluster.store(1, key: 2, value: "new")
  cluster.evict(1, key: 0)
  cluster.read(1, key: 3)
  expect cluster.nodes[1].cached_keys().sorted() == [1, 2]
}
