# coherence
This package lets the nodes of a cluster keep local copies of shared values without ever reading an
outdated one. Each value is an *object*, named by a key, and has either one writer or any number of
readers. Keys and values are your own types.

Every object has a *home*, which is the node that keeps track of its copies. A node that wants to read
or write an object asks the home, and gets a *grant* that allows it. If other nodes' copies are in the
way, the home first sends them a *recall*, which makes them share the object or let go of it. A node
keeps its copy until it's recalled, or until you *evict* it.

The package does no input or output. Each call returns the messages that you have to send, and the
operations that have completed.

## Reading and writing
Add the package with `stet add PATH_TO_THIS_FOLDER local/coherence`. This program writes on one node
and reads on another, and demo/main.stet is a longer one that prints every message.

```stet
import local/coherence { Effects, Node, NodeId }

// Every node has to agree on each object's home.
fn home_of(key: Text) -> NodeId { key.size % 3 }

// Stands in for a network. A real program sends each message to the node `message.to`.
fn run(edit nodes: List<Node<Text, Int>>, take first: Effects<Text, Int>) {
  var pending: List<Effects<Text, Int>> = [first]
  while pending.pop() is some(effects) {
    for done in effects.completed { Console.print("operation {done.id}: {done.outcome}") }
    for message in effects.messages { pending.push(nodes[message.to].receive(message)) }
  }
}

fn main() {
  var nodes = List.filled_by(3, id => Node<Text, Int>.new(id, home_of, initial: 0))

  write = nodes[1].write(id: 1, key: "stock", value: 42)
  run(edit nodes, write)  // operation 1: written(0)

  read = nodes[0].read(id: 2, key: "stock")
  run(edit nodes, read)  // operation 2: read(42)
}
```

| Call | What it does |
|-|-|
| `Node.new(id, home_of, initial)` | Makes a node. The objects whose home it is start at `initial`. |
| `read(id, key)` | Completes with `:read(value)`, at once if the node has a copy. |
| `write(id, key, value)` | Completes with `:written(replaced)`, at once if the node is the writer. |
| `evict(id, key)` | Completes with `:evicted`, once the copy is gone and any value that the node wrote has been passed on. |
| `hold(id, keys)` | Completes with `:held(value)` for each key, in one call and in that order. It fails with `:no_keys`, `:repeated_key` or `:id_in_use`. |
| `commit(id, values)` | Writes a value for each key of a completed hold, and ends it. It fails with `:not_held` or `:wrong_value_count`. |
| `give_up(id)` | Ends a hold without writing. It fails with `:no_such_hold`. |
| `receive(message)` | Takes in a message. It fails with `:wrong_node` or `:wrong_home` if that's misrouted, and with `:unexpected` if it doesn't fit the object's state. |
| `access(key)` | Says whether the node's copy is `:read_write`, `:read_only` or `:no_access`. |
| `cached_keys()` | Lists the objects that the node could evict. It goes through all the node's copies, so it takes longer the more there are. |

A call that fails changes nothing. An operation's `id` is any number that you choose, and comes back
in its completion. Only a node's holds need different ids, until they end.

A `Message` can be encoded with `json` or `bytes` if your key and value can. Messages and completions
can be printed too, unless your key or value can't be printed by itself, like an optional or a list
of bytes. Put one of those in a `data` record.

## Changing objects as one step
A *hold* makes a node the writer of some objects, and keeps them there until you end it. Use one to
change a value that depends on its old one, or several objects together. This moves 30 from one
account to another:

```stet
import local/coherence { Effects, Node, NodeId, Outcome }

fn home_of(key: Text) -> NodeId { key.size % 3 }

// Delivers every message, and returns the outcomes of the operations that complete.
fn run(edit nodes: List<Node<Text, Int>>, take first: Effects<Text, Int>) -> List<Outcome<Int>> {
  var pending: List<Effects<Text, Int>> = [first], outcomes = List<Outcome<Int>>()
  while pending.pop() is some(effects) {
    for done in effects.completed { outcomes.push(done.outcome) }
    for message in effects.messages { pending.push(nodes[message.to].receive(message)) }
  }

  outcomes
}

fn main() {
  var nodes = List.filled_by(3, id => Node<Text, Int>.new(id, home_of, initial: 100))

  hold = nodes[1].hold(id: 1, keys: ["savings", "rent"])
  if run(edit nodes, hold) is [:held(savings), :held(rent)] {
    commit = nodes[1].commit(id: 1, values: [savings - 30, rent + 30])
    _ = run(edit nodes, commit)
  }

  for key in ["savings", "rent"] {
    read = nodes[2].read(id: 2, key)
    Console.print("{key}: {run(edit nodes, read)}")  // savings: [read(70)], rent: [read(130)]
  }
}
```

A hold takes its objects one at a time, in order of key, so a record that's used as a key has to say
`is Ordered`. Others may have to wait for an object from when the hold takes it, and once the hold has
completed, nobody else can use any of them. The node's own later operations on them wait too. A commit
counts as a write of every object, even one whose value you give back unchanged.

To call off a hold, call `give_up` in place of `commit`, whether or not the hold has completed. Neither
call has a completion of its own, and both return the messages and completions of whatever can now go
on. Reads, writes and evictions can't be given up.

If a hold is given up after asking for an object, the grant still comes, and makes the node its writer.
Until then `cached_keys` lists the object, and the node's operations on it wait, apart from a read that's
next in line and has a copy. So even an eviction may wait for another node's hold to end.

## What you have to do
- **Deliver each message exactly once,** including those that a node addresses to itself. Any delay
  and any order will do. Not every repeat can be detected, and one that gets in can give an outdated
  read, lose a completed write or allow two writers. A lost message or a dead node stalls the objects
  that it was involved with.
- **Let only the cluster's own nodes send messages.** A node refuses a recall from anyone but the
  home, but a sender can be forged. Whoever can get a message to a node can read, change or take away
  objects.
- **Have all nodes agree on every object's home, for the cluster's whole life.** So a node that you
  add gets the same `home_of` as the rest, and is nobody's home. Otherwise you can get outdated reads
  and two writers, with no refusal.
- **Wait for a completion where order matters.** A node's operations on one object complete in the
  order that it began them, but those on different objects may overtake each other.
- **Don't treat a read and then a write as one step.** Another node's write may come between them, so
  use a hold.
- **Commit or give up each completed hold without first waiting for another operation.** Holds then
  never deadlock, however their keys overlap.
- **Evict the copies that you no longer want.** A node never evicts by itself.
- **Only stop a node that's no object's home.** There's no recovery. A restarted home hands out its
  initial value again, which can lose completed writes, give outdated reads and allow two writers,
  with no refusal.
- **Stop a node by these steps,** and go on delivering its messages as you take them:
  1. Begin nothing new on it.
  2. End every hold, by committing it or giving it up.
  3. Let its other operations complete.
  4. Evict everything that `cached_keys` lists, read copies too. A copy that's left behind can stall
     its object for good.
  5. Let those evictions complete.
  6. Send the node's messages. One of them may have the only copy of a value.

## Memory
A home keeps an object for good once it has granted the right to write it. It forgets any other object
as soon as nobody has a copy or is asking for one. Each object that it keeps takes up to about a
kilobyte, plus the key, the value and the ids of the nodes that have copies. Other nodes keep nothing
of an object that they've evicted.

## What's proved
The proofs, which start in proved.stet, cover any number of real nodes that make any calls and get
their messages in any order. They assume that the nodes share a `home_of` that names one of them, that
each message arrives once and unchanged, that none comes from outside, and that no node stops. They're
checked for Int keys and values. A commit counts as a write below.

- While one node can write an object, no other can read it or write it. So when a write completes, no
  other node has a copy that it could read.
- Every read and every hold returns the latest completed write, or else the home's initial value,
  however evictions and recalls race.
- From a hold's completion to its end, no read, write or other hold of its objects completes on any
  node. A commit changes them all in one step.
- A hold that's given up writes nothing, and gets no completion afterwards.
- A node's operations on an object complete in order, and none twice.
- Once an eviction has completed, the node gets no copy of the object, and no message about it unless
  it's the home, until it asks again. A node with no operation waiting on an object has no copy, and
  none on its way, unless `cached_keys` lists it.
- No node keeps a record of an object that nobody has begun to write or hold, once it has no copies
  and no operations waiting.
- No message is refused, and n operations on an object cause at most 6n messages.
- A request to a home is answered however many others are begun, though it may wait for a hold to end.
- When no message is left and every completed hold has ended, every operation that wasn't given up has
  completed, so holds never deadlock. This proof also assumes `could_watch` of every key, which says
  that what's proved of one object can be applied to each object of the same run. That's argued in
  proofs/deadlock.stet, and isn't proved.

These are proved of a single node, whatever messages it's given:

- Its operations, `commit`, `give_up` and `receive` always end and never panic, if that's true of your
  `home_of` and memory doesn't run out. That covers the two loops that `stet add` reports, and your
  program can say `must not panic`.
- A call that fails changes nothing. `hold`, `commit` and `give_up` fail just when one of their reasons
  applies.
- A read or a write completes at once, with no message, if `access` allows it and the node's earlier
  operations on the object are over.
- No message takes away an object that a hold has taken, and none whose sender isn't the object's home
  changes a copy that the node has.

## What's only tested
- Clusters with other types of keys and values are only tested. With Text values, they're compared
  with a plain model in random runs, and in every state that a few small clusters can reach.
- Only tests show that a hold's completions come in the order of its keys, and that a hold of several
  objects completes while other nodes never stop beginning new ones.
- Only tests show that a hold which completes at once sends no message, and nor does one that ends
  with nothing waiting. The same goes for a recall being answered before the holder's own operations,
  and for a node asking only for what its operations need.
- It's tested that a node keeps its copy until it's evicted or recalled, and that a node which has
  stopped by the steps above can be replaced while the others stay busy.
- So are encoding, printing, the bytes that a node uses, and runs with 100,000 readers, objects,
  waiting operations or holds.
- test/importer.sh adds the package to another project, runs the examples above there, and makes a
  release under `must not panic`.
