// The requests for one object that its home hasn't begun to serve, oldest first.

import ./messages { NodeId, Refusal, Request }
import ./peak { Peak }

pub type Backlog<V: Owned + Copy> {
  turns: Deque<NodeId> = Deque(),
  // A request has room for a value, so it's boxed to keep the map's spare slots small.
  pub readonly requests: Map<NodeId, Box<Request<V>>> = Map(),
  peak: Peak = Peak.new(),
}
  // Each request has exactly one turn.
  claim @turns.size == @requests.size
  claim every node in @turns { @requests.has(node) }
  claim every node, _ in @requests { @turns.items().has(node) }
  claim every j in 0..@turns.size {
    every i in 0..j { @turns[i] != @turns[j] }
  }

pub fn Backlog.new() -> Backlog<V> { Backlog {} }

// The oldest request's place is 1, and a node that has none is at 0.
pub spec fn Backlog.place_of(self, node: NodeId) -> Int {
  claim result >= 0

  if @turns.items().find(node) is some(at) { at + 1 } else { 0 }
}

// A node waits for each request to be served, so a second one from it is refused.
pub fn Backlog.push(edit self, node: NodeId, take request: Request<V>) fails Refusal {
  claim fails == (old @requests).has(node)
  claim if fails { identical(self, old self) }
  claim if succeeds {
    @turns.items() == (old @turns).items() + [node]
      and identical(@requests.get(node), some(Box.of(old request)))
  }

  claim every other: NodeId {
    other == node or identical(@requests.get(other), (old @requests).get(other))
  }

  // Nobody jumps the queue.
  claim every other: NodeId {
    other == node or @place_of(other) == (old self).place_of(other)
  }

  if @requests.has(node) { fail :unexpected }
  @requests[node] = Box.of(request)
  @turns.push_back(node)
}

pub fn Backlog.pop(edit self) -> (NodeId, Request<V>)? {
  claim never panics
  claim (result is none) == (old @requests).is_empty()
  claim if result is some((node, request)) {
    (old @turns).items() == [node] + @turns.items()
      and identical((old @requests).get(node), some(Box.of(request)))
      and not @requests.has(node)
      and every other: NodeId {
        other == node or identical(@requests.get(other), (old @requests).get(other))
      }
  } else {
    identical(self, old self)
  }

  // Everybody moves up.
  claim every other, _ in old @requests { @place_of(other) == (old self).place_of(other) - 1 }

  node = try @turns.pop_front()
  prove every i in 0..@turns.size { @turns[i] == (old @turns)[i + 1] and @turns[i] != node }
  request = @requests.swap_remove(node) else panic("each turn has a request")
  if @peak.should_shrink(@turns.size) {
    @turns.shrink_to_fit()
    @requests.shrink_to_fit()
  }

  (node, take request.value)
}
