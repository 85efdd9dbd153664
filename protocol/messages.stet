// What the nodes say to each other about an object.

import bytes { Bytes }
import json { Json }
import ./printing { as_part }

pub type NodeId = Int

// Hand a message to the `receive` of the node `to`, exactly once. The order doesn't matter.
pub data Message<K: Owned, V: Owned> { from: NodeId, to: NodeId, key: K, body: Body<V> }

pub type Body<V: Owned> = request(Request<V>) | order(Order<V>) | reply(Reply<V>)

// From a node to the object's home. A node has one request outstanding at a time for each object.
pub type Request<V: Owned> =
  | read
  | write
  // The node wants to evict its read copy.
  | release
  // The node wants to evict the only copy.
  | write_back(V)

// To a node that has a copy, or is waiting for one.
pub type Order<V: Owned> =
  // From the home, to a node that asked to read.
  | grant_read(V)
  // From the owner, to a node that asked to read. The home doesn't have this value yet.
  | share(V)
  // From the home or the owner, to a node that asked to write and has no copy.
  | grant_write(V)
  // From the home, to a node that asked to write and still has its read copy.
  | upgrade
  // From the home, to a reader that has to drop its copy.
  | invalidate
  // From the home to the owner, which shares the value with this node and becomes a reader too.
  | forward_read(NodeId)
  // From the home to the owner, which hands the value over to this node.
  | forward_write(NodeId)
  // From the home, to a node that asked to evict. No recall is on its way to that node.
  | evicted

// Whether a node has to refuse this order from any sender but the object's home. It can't check the
// other two, since it doesn't know who the owner is. A method would be part of the public
// interface.
pub fn must_come_from_home<V: Owned>(order: Order<V>) -> Bool {
  match order {
    :grant_read(_) | :upgrade | :invalidate | :forward_read(_) | :forward_write(_) | :evicted =>
      true
    :share(_) | :grant_write(_) => false
  }
}

// From a node to the object's home, which is waiting for it.
pub type Reply<V: Owned> =
  // The node has what it asked for.
  | received
  // The node has the value that the owner shared, and this is the home's copy of it.
  | received_from_owner(V)
  | invalidated

// An order and the node that it's for.
pub data Dispatch<V: Owned> { to: NodeId, order: Order<V> }

// Why a message was refused. Accepting it could hand out an outdated value.
pub type Refusal = wrong_node | wrong_home | unexpected

Refusal is Shown {
  fn text(self) -> Text {
    match self {
      :wrong_node => "the message is addressed to another node"
      :wrong_home => "the message is for the object's home, and this node isn't its home"
      :unexpected => "the message doesn't fit the object's state, so it may be a repeat"
    }
  }
}

pub Message<K: Json + Owned, V: Json + Owned> is Json
pub Body<V: Json + Owned> is Json
pub Request<V: Json + Owned> is Json
pub Order<V: Json + Owned> is Json
pub Reply<V: Json + Owned> is Json

pub Message<K: Bytes<For> + Owned, V: Bytes<For> + Owned> is Bytes
pub Body<V: Bytes<For> + Owned> is Bytes
pub Request<V: Bytes<For> + Owned> is Bytes
pub Order<V: Bytes<For> + Owned> is Bytes
pub Reply<V: Bytes<For> + Owned> is Bytes

Message<K: Shown + Owned + Copy, V: Shown + Owned + Copy> is Shown {
  fn text(self) -> Text {
    "Message \{ from: {@from}, to: {@to}, key: {as_part(@key)}, body: {@body} }"
  }
}

Body<V: Shown + Owned + Copy> is Shown {
  fn text(self) -> Text {
    match self {
      :request(request) => "request({request})"
      :order(order) => "order({order})"
      :reply(reply) => "reply({reply})"
    }
  }
}

Request<V: Shown + Owned + Copy> is Shown {
  fn text(self) -> Text {
    match self {
      :read => "read"
      :write => "write"
      :release => "release"
      :write_back(value) => "write_back({as_part(value)})"
    }
  }
}

Order<V: Shown + Owned + Copy> is Shown {
  fn text(self) -> Text {
    match self {
      :grant_read(value) => "grant_read({as_part(value)})"
      :share(value) => "share({as_part(value)})"
      :grant_write(value) => "grant_write({as_part(value)})"
      :upgrade => "upgrade"
      :invalidate => "invalidate"
      :forward_read(reader) => "forward_read({reader})"
      :forward_write(writer) => "forward_write({writer})"
      :evicted => "evicted"
    }
  }
}

Reply<V: Shown + Owned + Copy> is Shown {
  fn text(self) -> Text {
    match self {
      :received => "received"
      :received_from_owner(value) => "received_from_owner({as_part(value)})"
      :invalidated => "invalidated"
    }
  }
}
