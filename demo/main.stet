// Four nodes share a sign on a shop's door. Node 0 is its home. This prints every message, and each
// operation as it completes.

import coherence { Effects, Message, Node, NodeId }

type Cluster { nodes: List<Node<Text, Text>>, in_flight: Deque<Message<Text, Text>> = Deque() }

fn home_of(_key: Text) -> NodeId { 0 }

// A real program would encode the messages and send them, and wake whoever waits for an operation.
fn Cluster.handle(edit self, node: NodeId, take effects: Effects<Text, Text>) {
  for message in take effects.messages { @in_flight.push_back(message) }
  for completion in effects.completed {
    Console.print(match completion.outcome {
      :read(value) => "  node {node} read {value}"
      :written(replaced) => "  node {node} wrote over {replaced}"
      :evicted => "  node {node} evicted its copy"
      :held(value) => "  node {node} holds {value}"
    })
  }
}

fn Cluster.deliver_all(edit self) {
  while @in_flight.pop_front() is some(message) {
    Console.print("    {message.from} -> {message.to}  {message.body}")
    to = message.to
    @handle(to, @nodes[to].receive(message))
  }
}

fn main() {
  nodes = List.filled_by(4, id => Node<Text, Text>.new(id, home_of, initial: "CLOSED"))
  var cluster = Cluster { nodes }

  Console.print("Nodes 1 and 2 each get a copy.")
  cluster.handle(1, cluster.nodes[1].read(id: 1, key: "sign"))
  cluster.handle(2, cluster.nodes[2].read(id: 2, key: "sign"))
  cluster.deliver_all()

  Console.print("Node 1 reads again, with no messages.")
  cluster.handle(1, cluster.nodes[1].read(id: 3, key: "sign"))

  Console.print("Node 3's write waits until both copies are gone.")
  cluster.handle(3, cluster.nodes[3].write(id: 4, key: "sign", value: "OPEN"))
  cluster.deliver_all()

  Console.print("Node 3 evicts the only copy just as node 1 asks for it.")
  cluster.handle(1, cluster.nodes[1].read(id: 5, key: "sign"))
  cluster.handle(3, cluster.nodes[3].evict(id: 6, key: "sign"))
  cluster.deliver_all()
}
