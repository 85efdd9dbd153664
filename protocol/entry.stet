// The home's side of one object: its entry in the directory.
//
// The home serves one request at a time, and doesn't begin the next until the requester has
// confirmed its grant. So no order can overtake another, and messages may arrive in any order.

import ./backlog { Backlog }
import ./messages { Dispatch, NodeId, Order, Refusal, Reply, Request }

pub type State<V: Owned> =
  // The home has the value, and so does each of the readers, if there are any.
  | shared(value: V)
  // The home has sent its value to a new reader.
  | granting_read(reader: NodeId, value: V)

pub type Entry<V: Owned + Copy> {
  pub readonly state: State<V>,
  pub readonly readers: Set<NodeId> = Set(),
  pub readonly backlog: Backlog = Backlog.new(),
}

pub fn Entry.new(take value: V) -> Entry<V> { Entry { state: :shared(value) } }

pub fn Entry.enqueue(edit self, from: NodeId, take request: Request) fails Refusal {
  @backlog.push(from, request)
}

// Returns the next order to send, or none if there's nothing to do until another message arrives.
pub fn Entry.advance(edit self) -> Dispatch<V>? {
  :shared(value) = @state else return none
  (node, _) = try @backlog.pop()
  order: Order<V> = :grant_read(value)
  @state = :granting_read(node, value)
  Dispatch { to: node, order }
}

pub fn Entry.accept(edit self, from: NodeId, take reply: Reply) fails Refusal {
  match (@state, reply) {
    (:granting_read(reader, value), :received) if reader == from => {
      @readers.add(from)
      @state = :shared(value)
    }
    else => fail :unexpected
  }
}
