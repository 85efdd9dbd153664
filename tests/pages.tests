// How much memory nodes hold on to when their values are large arrays, which are stored in place.

import coherence { Effects, Message, Node, NodeId }
import ./weighing { nodes_fit_in }

// Six nodes, whose values have n bytes. Node 0 is every object's home.
data Pages<n> { nodes: List<Node<Int, [u8; n]>>, in_flight: Deque<Message<Int, [u8; n]>> = Deque() }

fn home_of(_key: Int) -> NodeId { 0 }

fn Pages.new() -> Pages<n> {
  Pages { nodes: List.filled_by(6, id => Node<Int, [u8; n]>.new(id, home_of, [100; n])) }
}

fn Pages.handle(edit self, take effects: Effects<Int, [u8; n]>) {
  for message in take effects.messages { @in_flight.push_back(message) }
}

fn Pages.settle(edit self) {
  while @in_flight.pop_front() is some(message) { @handle(@nodes[message.to].receive(message)) }
}

// The room for this many entries and copies, and for each node's initial value. For 4,096 bytes,
// that's 5.5 KiB each.
fn room_for(values: Int, of_size: Int) -> Int { (values + 6) * (of_size + 1536) + 9000 }

test "a page that five nodes have read, written and evicted takes at most 5.5 KiB" {
  set_time_limit(120s)
  keys = each(1024, 1025, 65_536)
  expect nodes_fit_in(room_for(keys, of_size: 4096), () => {
    var pages = Pages<4096>.new()
    for key in 0..keys {
      for node in 1..=5 { pages.handle(pages.nodes[node].read(1, key)) }
      pages.settle()
      for node in 1..=5 { pages.handle(pages.nodes[node].write(2, key, [7; 4096])) }
      pages.settle()
      for node in 1..=5 { pages.handle(pages.nodes[node].evict(3, key)) }
      pages.settle()
    }

    take pages.nodes
  })
}

test "a page's read copy takes at most 5.5 KiB more" {
  set_time_limit(120s)
  keys = each(1024, 1025, 65_536)
  expect nodes_fit_in(room_for(2 * keys, of_size: 4096), () => {
    var pages = Pages<4096>.new()
    for key in 0..keys {
      pages.handle(pages.nodes[1].read(1, key))
      pages.settle()
    }

    expect pages.nodes[1].cached_keys().size == keys
    take pages.nodes
  })
}
