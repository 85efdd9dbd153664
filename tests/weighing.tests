// Two ways to weigh nodes, since neither can do the other's job.
//
// Use `fits_in` to show that room is freed. Only it sees all the spare room, but it just says yes
// or no, of all the nodes together, and the measuring itself takes a few kilobytes. Use
// `bytes_held` for a limit on each node, or to weigh nodes partway through a run.

import coherence { Node, Refusal }
import sim
import tasks
import ./network { Network }

// Whether the nodes that `run` leaves hold at most `bytes` between them, spare room included. They
// do if all the rest of a memory limit can still be reserved.
pub fn fits_in<V: Owned + Copy>(
  bytes: Int,
  run: concurrent fn() -> Network<Int, V> fails Refusal,
) -> Bool {
  rest = 512 << 20
  tasks.isolated(limits: tasks.Limits { memory: bytes + rest }, () => {
    nodes = nodes_of(run())
    var ballast = List<u8>()
    ballast.reserve(rest)
    nodes.size > ballast.size  // This keeps both alive until now.
  }) catch tasks.StopReport(_) {
    false
  }
}

// Frees the network's messages and completions, which aren't to be weighed.
fn nodes_of<V: Owned + Copy>(take network: Network<Int, V>) -> List<Node<Int, V>> {
  take network.nodes
}

// Weighs a copy. That has the original's hash tables unless they're empty, but no other spare room.
pub fn bytes_held(node: Node<Int, Int>) -> Int {
  var kept: Node<Int, Int>? = none
  bytes = sim.bytes_allocated(() => { kept = copy node })
  expect kept is not none
  bytes
}
