# coherence
A directory protocol that lets nodes keep local copies of shared values without ever reading an
outdated one. An object has either one writer or any number of readers. Its home node grants read
copies, recalls them before a write, and forwards requests to whichever node owns the object.

The package does no input or output. You pass in reads, writes, evictions and messages, and each
call returns the messages to send and the operations that have completed. Keys and values are your
own types.

Add it with `stet add PATH_TO_THIS_FOLDER local/coherence`, and then:

```stet
import local/coherence { Effects, Node, NodeId }

// Every node has to agree on each object's home.
fn home_of(key: Text) -> NodeId { key.size % 3 }

// Stands in for a network. A real program sends each message to the node `message.to`.
fn run(edit nodes: List<Node<Text, Int>>, take first: Effects<Text, Int>) {
  var pending: List<Effects<Text, Int>> = [first]
  while pending.pop() is some(effects) {
    for done in effects.completed { Console.print("operation {done.id}: {done.outcome}") }
    for message in effects.messages { pending.push(nodes[message.to].receive(message)) }
  }
}

fn main() {
  var nodes = List.filled_by(3, id => Node<Text, Int>.new(id, home_of, initial: 0))

  write = nodes[1].write(id: 1, key: "stock", value: 42)
  run(edit nodes, write)  // operation 1: written(0)

  read = nodes[0].read(id: 2, key: "stock")
  run(edit nodes, read)  // operation 2: read(42)
}
```

demo/main.stet is a longer program, which prints every message of a race between an eviction and a
recall.

| Call | What it does |
|-|-|
| `Node.new(id, home_of, initial)` | Makes a node. The objects whose home it is hold `initial` until they're written. |
| `read(id, key)` | Completes with `:read(value)`, at once if the node has a copy. |
| `write(id, key, value)` | Completes with `:written(replaced)`, at once if the node is the writer. |
| `evict(id, key)` | Completes with `:evicted`, once the copy is gone and its value is safe elsewhere. |
| `receive(message)` | Takes in a message. It fails with a `Refusal` if that's misrouted or doesn't fit the object's state. |
| `access(key)` | Says whether the node's copy is `:read_write`, `:read_only` or `:no_access`. |
| `cached_keys()` | Lists the node's copies, so that you can choose what to evict. |

An operation's `id` is any number that you choose, and comes back in its completion. A `Message` can
be encoded with `json` or `bytes` if your key and value can. Messages, completions and their parts
can be printed if your key and value can be printed by themselves, which an optional or a list of
bytes can't.

## What you have to do
- **Deliver each message exactly once,** including those that a node addresses to itself. Any delay
  and any order will do. Not every repeat can be detected, and one that gets in can break the rules
  below. A lost message or a dead node stalls the objects that it was involved with.
- **Wait for a completion where order matters.** A node's operations on one object complete in the
  order that it began them, but those on different objects may overtake each other.
- **Don't treat a read and then a write as one step.** Another node's write may come between them.

A home keeps an entry of about 350 bytes, plus the key and value, for each of its objects that has
ever been used. Other nodes keep nothing of an object that they've evicted.

## How it works
A home serves one request at a time for each object, in the order that they arrive, and waits for
the requester to confirm its grant. A node answers a recall at once, whatever it's waiting for, and
keeps a copy that it's evicting until the home has answered. So a recall that crosses an eviction
still finds the value, and the home knows to drop the late write-back. protocol/line.stet is a
node's side of an object, and protocol/entry.stet is the home's.

## What's proved
proved.stet connects those two sides for one object, with any number of nodes, any operations and
any order of delivery. The proofs are checked for Int values, which the protocol never looks into.

- While one node can write the object, no other can read it or write it.
- Every read returns the latest completed write, and a write replaces that same value.
- When a write completes, no other node has a copy that it could read.
- No eviction or recall changes what later reads return, however the two race.
- There's no deadlock: when no message or step is left, every operation has completed.
- A node's operations on the object complete in order, and none completes twice.
- No message that's delivered once, to the right node, is refused.

It's also proved, for Int keys and values, that a message which `receive` refuses changes nothing.

## What's only tested
- `Node` itself: finding each key's state, addressing the messages, and running each side until it
  has no step left. The tests check it against a plain model, in every state that one object can
  reach on two or three nodes with short queues, and in random runs with up to seven nodes and four
  objects.
- That the messages come to an end, and that busy readers don't starve a writer.
- Encoding messages, and runs with 100,000 readers, objects or waiting operations.
