// How much memory nodes hold on to when their values are large arrays, which are stored in place.

import coherence { NodeId, OperationId }
import random
import ./network { Network, first_node }
import ./weighing { fits_in }

// Six nodes, whose values have n bytes. Node 0 is every object's home.
fn new_pages<n>() -> Network<Int, [u8; n]> { Network<Int, [u8; n]>.new(6, first_node, [100; n]) }

// The room for this many entries and copies, and for each node's initial value. For 4,096 bytes,
// that's 5.5 KiB each.
fn room_for(values: Int, of_size: Int) -> Int { (values + 6) * (of_size + 1536) + 9000 }

test "a page that five nodes have read, written and evicted takes at most 5.5 KiB" {
  set_time_limit(120s)
  keys = each(1024, 1025, 65_536)
  expect fits_in(room_for(keys, of_size: 4096), () => {
    var pages = new_pages<4096>()
    for key in 0..keys {
      for node in 1..=5 { pages.handle(pages.nodes[node].read(1, key)) }
      pages.settle()
      for node in 1..=5 { pages.handle(pages.nodes[node].write(2, key, [7; 4096])) }
      pages.settle()
      for node in 1..=5 { pages.handle(pages.nodes[node].evict(3, key)) }
      pages.settle()
      pages.completed.clear()
    }

    pages
  })
}

test "a page's read copy takes at most 5.5 KiB more" {
  set_time_limit(120s)
  keys = each(1024, 1025, 65_536)
  expect fits_in(room_for(2 * keys, of_size: 4096), () => {
    var pages = new_pages<4096>()
    for key in 0..keys { pages.fetch(1, key) }
    expect pages.nodes[1].cached_keys().size == keys
    pages
  })
}

// Piles up operations of every kind, lets them finish in any order, and evicts some of the copies.
// Returns the idle network, and the most entries and copies that it can have.
fn after_a_rush<n>(seed: u64) -> (Network<Int, [u8; n]>, Int) {
  var rng = random.new(seed), pages = new_pages<n>()
  keys = [20, 130, 600][rng.below(3)]
  percent_writes = [0, 5, 50][rng.below(3)]
  percent_kept = [0, 30, 80, 100][rng.below(4)]

  var entries = Set<Int>(), holds = List<(NodeId, OperationId)>()
  for id in 0..600 {
    node = rng.below(6)
    key = rng.below(keys)
    if rng.below(100) >= percent_writes {
      pages.handle(pages.nodes[node].read(id, key))
      if rng.below(8) == 0 { pages.handle(pages.nodes[node].evict(id, key)) }
    } else if rng.below(2) == 0 {
      entries.add(key)
      pages.handle(pages.nodes[node].write(id, key, [7; n]))
    } else {
      entries.add(key)
      holds.push((node, id))
      pages.handle(pages.nodes[node].hold(id, [key]) catch e { panic("{e}") })
    }
  }

  while pages.in_flight.size + holds.size > 0 {
    choice = rng.below(pages.in_flight.size + holds.size)
    if choice < holds.size {
      (node, id) = holds.swap_remove(choice)
      end_hold(edit pages, node, id)
    } else {
      pages.deliver_at(choice - holds.size)
    }
  }

  for node in 0..6 {
    for key in pages.nodes[node].cached_keys() {
      if rng.below(100) >= percent_kept { pages.handle(pages.nodes[node].evict(0, key)) }
    }
  }

  pages.settle()
  copies = pages.nodes.flat_map(node => node.cached_keys())
  entries.extend(copies)
  (pages, entries.size + copies.size)
}

// Commits a hold if it has completed, and otherwise gives it up.
fn end_hold<n>(edit pages: Network<Int, [u8; n]>, node: NodeId, id: OperationId) {
  effects = pages.nodes[node].commit(id, [[9; n]]) catch _ {
    pages.nodes[node].give_up(id) catch e { panic("{e}") }
  }

  pages.handle(effects)
}

fn keeps_each_value_once<n>(seed: u64) -> Bool {
  // The measuring task itself is charged for about this many values, even if it keeps no node.
  for_measuring = 32
  values = after_a_rush<1>(seed).1 + for_measuring
  fits_in(room_for(values, of_size: n), () => after_a_rush<n>(seed).0)
}

test "an idle entry or copy keeps room for its value only once, however busy it was" (seed: u64) {
  set_time_limit(120s)
  expect keeps_each_value_once<4096>(seed)
  expect keeps_each_value_once<10_000>(seed)
}
