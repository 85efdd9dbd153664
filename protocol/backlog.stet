// The requests for one object that its home hasn't begun to serve, oldest first.

import ./messages { NodeId, Refusal, Request }

pub type Backlog<V: Owned + Copy> {
  turns: Deque<NodeId> = Deque(),
  pub readonly requests: Map<NodeId, Request<V>> = Map(),
}

pub fn Backlog.new() -> Backlog<V> { Backlog {} }

// A node waits for each request to be served, so a second one from it is refused.
pub fn Backlog.push(edit self, node: NodeId, take request: Request<V>) fails Refusal {
  if @requests.has(node) { fail :unexpected }
  @requests[node] = request
  @turns.push_back(node)
}

pub fn Backlog.pop(edit self) -> (NodeId, Request<V>)? {
  node = try @turns.pop_front()
  (node, @requests.swap_remove(node) else panic("each turn has a request"))
}
