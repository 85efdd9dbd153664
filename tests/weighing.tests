import coherence { Node, Refusal }
import tasks

// Whether the nodes that `run` leaves hold at most `bytes` between them, spare room included. They
// do if all the rest of a memory limit can still be reserved.
pub fn nodes_fit_in<V: Owned + Copy>(
  bytes: Int,
  run: concurrent fn() -> List<Node<Int, V>> fails Refusal,
) -> Bool {
  rest = 512 << 20
  tasks.isolated(limits: tasks.Limits { memory: bytes + rest }, () => {
    nodes = run()
    var ballast = List<u8>()
    ballast.reserve(rest)
    nodes.size > ballast.size  // This keeps both alive until now.
  }) catch tasks.StopReport(_) {
    false
  }
}
