// How much memory a node holds on to.

import coherence { Node }
import sim
import ./network { Network }

// A copy takes as much as its original, spare room included.
fn bytes_held(node: Node<Int, Int>) -> Int {
  var kept: Node<Int, Int>? = none
  bytes = sim.bytes_allocated(() => { kept = copy node })
  expect kept is not none
  bytes
}

test "a home's entry is small again once an object's many readers are gone" {
  var network = Network(200)
  for key in 0..64 {
    for id in 0..200 { network.handle(network.nodes[id].read(id, key)) }
    network.handle(network.nodes[1].write(200, key, value: 7))
    network.handle(network.nodes[1].evict(201, key))
    network.settle()
  }

  expect network.nodes.all(node => node.cached_keys().is_empty())
  expect 0 < bytes_held(network.nodes[0]) / 64 < 1000
}
