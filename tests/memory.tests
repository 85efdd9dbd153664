// How much memory a node holds on to.

import coherence { Node }
import random
import sim
import ./network { Network }

// A copy takes as much as its original, spare room included.
fn bytes_held(node: Node<Int, Int>) -> Int {
  var kept: Node<Int, Int>? = none
  bytes = sim.bytes_allocated(() => { kept = copy node })
  expect kept is not none
  bytes
}

fn expect_as_small_as_new(network: Network) {
  when_new = bytes_held(Network(1).nodes[0])
  for node in network.nodes { expect bytes_held(node) <= when_new + 4000 }
}

const many = 100_000

test "reading and evicting a great many objects in turn leaves nothing behind" {
  var network = Network(2)
  reader = each(1, 0)
  for key in 0..many {
    expect network.fetch(reader, key) == :read(7)
    network.discard(reader, key)
  }

  expect_as_small_as_new(network)
}

test "a home's entry is small again once an object's many readers are gone" {
  var network = Network(200)
  for key in 0..64 {
    for id in 0..200 { network.handle(network.nodes[id].read(id, key)) }
    network.handle(network.nodes[1].write(200, key, value: 7))
    network.handle(network.nodes[1].evict(201, key))
    network.settle()
  }

  expect network.nodes.all(node => node.cached_keys().is_empty())
  expect 0 < bytes_held(network.nodes[0]) / 64 < 1000
}

// The limits leave a collection room to grow and shrink by a few times without moving.
fn expect_little_memory(network: Network, objects: Int) {
  all_copies = network.nodes.sum(node => node.cached_keys().size)
  for node in network.nodes {
    directory = if node.id == 0 { 1200 * objects + 150 * all_copies } else { 0 }
    expect bytes_held(node) <= 2000 + 1000 * node.cached_keys().size + directory
  }
}

test "an idle node's memory depends on what it has now, and not on how busy it was" (seed: u64) {
  var rng = random.new(seed)
  size = [2, 5, 500][rng.below(3)]
  keys = [1, 3, 500][rng.below(3)]
  percent_writes = [0, 1, 30][rng.below(3)]
  percent_kept = [0, 2, 50][rng.below(3)]

  var network = Network(size), used = Set<Int>()
  for id in 0..1000 {
    node = rng.below(size)
    key = rng.below(keys)
    used.add(key)
    network.handle(
      if rng.below(100) < percent_writes {
        network.nodes[node].write(id, key, value: id)
      } else {
        network.nodes[node].read(id, key)
      }
    )
  }

  network.settle()
  expect_little_memory(network, used.size)

  for node in 0..size {
    for key in network.nodes[node].cached_keys() {
      if rng.below(100) >= percent_kept { network.handle(network.nodes[node].evict(0, key)) }
    }
  }

  network.settle()
  expect_little_memory(network, used.size)
}
