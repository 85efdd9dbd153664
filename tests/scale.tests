// Large runs, which would take too long if a call's work grew with the number of nodes, objects or
// waiting operations. They bypass the test cluster, whose checks do grow.

import ./network { Network }

const many = 100_000

test "one write invalidates a great many readers" {
  var network = Network(many)
  for id in 0..many { network.handle(network.nodes[id].read(id, key: 0)) }
  network.handle(network.nodes[1].write(many, key: 0, value: 7))
  network.settle()
  expect network.completed.size == many + 1
  expect network.nodes.count(node => node.access(0) != :no_access) == 1
}

test "a node writes and evicts a great many objects" {
  var network = Network(2)
  for key in 0..many {
    network.handle(network.nodes[1].write(2 * key, key, value: key))
    network.handle(network.nodes[1].evict(2 * key + 1, key))
  }

  network.settle()
  expect network.completed.size == 2 * many and network.nodes[1].cached_keys().is_empty()
}

test "a great many operations wait for one object" {
  var network = Network(2)
  for id in 0..many {
    network.handle(network.nodes[1].write(id, key: 0, value: id))
  }

  network.settle()
  expect network.completed.size == many
  expect network.nodes[1].read(many, key: 0).completed[0].outcome == :read(many - 1)
}
