// How much memory a node holds on to, with Int values. Large ones are in pages.tests.

import random
import sim
import ./network { Network, with_one_home }
import ./weighing { bytes_held, fits_in }

// Three new nodes and the measuring itself take about half of this.
const next_to_nothing = 9000
const many = 100_000

test "new nodes hold next to nothing, and those with a few dozen copies hold more" {
  sim.allow_panics(1)
  expect fits_in(next_to_nothing, () => with_one_home(3))
  expect not fits_in(next_to_nothing, () => {
    var network = with_one_home(3)
    for key in 0..24 { network.fetch(1, key) }
    network
  })
}

test "reading and evicting a great many objects in turn leaves nothing behind" {
  reader = each(1, 0)
  expect fits_in(next_to_nothing, () => {
    var network = with_one_home(2)
    for key in 0..many {
      expect network.fetch(reader, key) == 7
      network.finish_eviction(reader, key)
    }

    network
  })
}

test "the room goes back once a great many objects that were read together are evicted" {
  expect fits_in(next_to_nothing, () => {
    var network = with_one_home(3)
    for reader in [1, 2] {
      for key in 0..many { expect network.fetch(reader, key) == 7 }
    }

    for reader in [1, 2] {
      for key in 0..many { network.finish_eviction(reader, key) }
    }

    var later = copy network
    expect later.fetch(2, key: 0) == 7
    network
  })
}

test "the room goes back even if the home has written objects to keep" (seed: u64) {
  var rng = random.new(seed)
  written = rng.below(300)
  bursts = List.filled_by(3, _ => rng.below(5 * written + 20))

  // A written object takes 480 bytes, and a slot of 50. A map that has just doubled, and then lost
  // almost a quarter of its entries, has 8 slots for every 3.
  expect fits_in(next_to_nothing + written * (480 + 50 * 8 / 3), () => {
    var network = with_one_home(2)
    for key in 0..written {
      network.store(1, key, value: key)
      network.finish_eviction(1, key)
    }

    for burst in bursts {
      for key in written..written + burst { expect network.fetch(1, key) == 7 }
      for key in written..written + burst { network.finish_eviction(1, key) }
    }

    for key in 0..written {
      expect network.fetch(1, key) == key
      network.finish_eviction(1, key)
    }

    network
  })
}

test "a node keeps nothing of its committed holds, however many or large they were" {
  (holds, keys) = each((many, 1), (1, many))
  expect fits_in(next_to_nothing, () => {
    var network = with_one_home(2)
    for id in 0..holds {
      begun = network.nodes[1].hold(id, List.filled_by(keys, key => key)) catch e { panic("{e}") }
      network.handle(begun)
    }

    network.settle()
    for id in 0..holds {
      network.handle(network.nodes[1].commit(id, List.filled(keys, id)) catch e { panic("{e}") })
    }

    network.completed.clear()
    for key in 0..keys { network.finish_eviction(1, key) }

    // The home has to keep what was written.
    network.nodes.remove(0)
    network
  })
}

test "a node keeps nothing of the holds that it gives up, even while the one before them lasts" {
  (holds, keys) = each((many, 1), (1, many))
  expect fits_in(next_to_nothing, () => {
    var network = with_one_home(2)
    for id in 0..=holds {
      wanted = List.filled_by(if id == 0 { 1 } else { keys }, key => key)
      network.handle(network.nodes[1].hold(id, wanted) catch e { panic("{e}") })
    }

    network.settle()
    for id in reverse 1..=holds {
      network.handle(network.nodes[1].give_up(id) catch e { panic("{e}") })
    }

    network
  })
}

test "a home's entry is small again once an object's many readers are gone" {
  var network = with_one_home(200)
  for key in 0..64 {
    for id in 0..200 { network.handle(network.nodes[id].read(id, key)) }
    network.handle(network.nodes[1].write(200, key, value: 7))
    network.handle(network.nodes[1].evict(201, key))
    network.settle()
  }

  expect network.nodes.all(node => node.cached_keys().is_empty())
  expect 0 < bytes_held(network.nodes[0]) / 64 < 1000
}

// The limits leave a collection room to grow and shrink by a few times without moving.
fn expect_little_memory(network: Network<Int, Int>, objects: Int) {
  all_copies = network.nodes.sum(node => node.cached_keys().size)
  for node in network.nodes {
    directory = if node.id == 0 { 1200 * objects + 150 * all_copies } else { 0 }
    expect bytes_held(node) <= 2000 + 1000 * node.cached_keys().size + directory
  }
}

test "an idle node's memory depends on what it has now, and not on how busy it was" (seed: u64) {
  var rng = random.new(seed)
  size = [2, 5, 500][rng.below(3)]
  keys = [1, 3, 500][rng.below(3)]
  percent_writes = [0, 1, 30][rng.below(3)]
  percent_kept = [0, 2, 50][rng.below(3)]

  var network = with_one_home(size), used = Set<Int>()
  for id in 0..1000 {
    node = rng.below(size)
    key = rng.below(keys)
    used.add(key)
    network.handle(
      if rng.below(100) < percent_writes {
        network.nodes[node].write(id, key, value: id)
      } else {
        network.nodes[node].read(id, key)
      }
    )
  }

  network.settle()
  expect_little_memory(network, used.size)

  for node in 0..size {
    for key in network.nodes[node].cached_keys() {
      if rng.below(100) >= percent_kept { network.handle(network.nodes[node].evict(0, key)) }
    }
  }

  network.settle()
  expect_little_memory(network, used.size)
}
