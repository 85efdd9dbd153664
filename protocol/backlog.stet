// The requests for one object that its home hasn't begun to serve, oldest first.
//
// Each request is kept in its turn, so that `pop` needs no lookup that could panic. For even one of
// those, an importer that says `must not panic` would have to prove much of this package again.

import ./messages { NodeId, Refusal, Request }
import ./peak { Peak }

// A request has room for a value, so it's boxed to keep the spare slots small.
data Turn<V: Owned> { node: NodeId, request: Box<Request<V>> }

pub type Backlog<V: Owned + Copy> {
  turns: Deque<Turn<V>> = Deque(),
  pub readonly nodes: Set<NodeId> = Set(),
  peak: Peak = Peak.new(),
}
  // Each of the nodes has exactly one turn.
  claim @turns.size == @nodes.size
  claim every turn in @turns { @nodes.has(turn.node) }
  claim every node in @nodes { position_in(@turns.items(), node) is not none }
  claim every j in 0..@turns.size {
    every i in 0..j { @turns[i].node != @turns[j].node }
  }

pub fn Backlog.new() -> Backlog<V> { Backlog {} }

spec fn position_in<V: Owned + Copy>(turns: [Turn<V>], node: NodeId) -> Int? {
  turns.find_where(turn => turn.node == node)
}

pub spec fn Backlog.request_of(self, node: NodeId) -> Request<V>? {
  opaque

  claim (result is not none) == @nodes.has(node)

  @turns.items()[try position_in(@turns.items(), node)].request.value
}

// The oldest request's place is 1, and a node that has none is at 0.
pub spec fn Backlog.place_of(self, node: NodeId) -> Int {
  claim result >= 0

  if position_in(@turns.items(), node) is some(at) { at + 1 } else { 0 }
}

// A node waits for each request to be served, so a second one from it is refused.
pub fn Backlog.push(edit self, node: NodeId, take request: Request<V>) fails Refusal {
  claim fails == (old @nodes).has(node)
  claim if fails { identical(self, old self) }
  claim if succeeds {
    @place_of(node) == (old @nodes).size + 1 and identical(@request_of(node), some(old request))
  }

  claim every other: NodeId {
    other == node or identical(@request_of(other), (old self).request_of(other))
  }

  // Nobody jumps the queue.
  claim every other: NodeId {
    other == node or @place_of(other) == (old self).place_of(other)
  }

  if @nodes.has(node) { fail :unexpected }
  @nodes.add(node)
  @turns.push_back(Turn { node, request: Box.of(request) })
}

pub fn Backlog.pop(edit self) -> (NodeId, Request<V>)? {
  claim never panics
  claim (result is none) == (old @nodes).is_empty()
  claim if result is some((node, request)) {
    (old self).place_of(node) == 1
      and identical((old self).request_of(node), some(request))
      and not @nodes.has(node)
      and every other: NodeId {
        other == node or identical(@request_of(other), (old self).request_of(other))
      }
  } else {
    identical(self, old self)
  }

  // Everybody moves up.
  claim every other in old @nodes { @place_of(other) == (old self).place_of(other) - 1 }

  Turn { node, request } = try @turns.pop_front()
  prove every i in 0..@turns.size {
    identical(@turns[i], (old @turns)[i + 1]) and @turns[i].node != node
  }

  @nodes.swap_remove(node)
  if @peak.should_shrink(@turns.size) {
    @turns.shrink_to_fit()
    @nodes.shrink_to_fit()
  }

  (node, take request.value)
}
