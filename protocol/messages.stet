// What the nodes say to each other about an object.

pub type NodeId = Int

// Hand a message to the `receive` of the node `to`, exactly once. The order doesn't matter.
pub data Message<K: Owned, V: Owned> { from: NodeId, to: NodeId, key: K, body: Body<V> }

pub type Body<V: Owned> = request(Request) | order(Order<V>) | reply(Reply)

// From a node to the object's home. A node has one request outstanding at a time for each object.
pub type Request = read

// To a node that has a copy, or is waiting for one.
pub type Order<V: Owned> = grant_read(V)

// From a node to the object's home, which is waiting for it.
pub type Reply = received

// An order and the node that it's for.
pub data Dispatch<V: Owned> { to: NodeId, order: Order<V> }

// Why a message was refused. Accepting it could hand out an outdated value.
pub type Refusal = wrong_node | wrong_home | unexpected

Refusal is Shown {
  fn text(self) -> Text {
    match self {
      :wrong_node => "the message is addressed to another node"
      :wrong_home => "the message is for the object's home, and this node isn't its home"
      :unexpected => "the message doesn't fit the object's state, so it may be a repeat"
    }
  }
}
