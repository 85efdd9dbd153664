# coherence
A directory protocol that lets nodes keep local copies of shared values without ever reading an
outdated one. An object has either one writer or any number of readers. Its home node grants read
copies, recalls them before a write, and forwards requests to whichever node owns the object.

The package does no input or output. You pass in reads, writes, evictions, holds and messages, and
each call returns the messages to send and the operations that have completed. Keys and values are
your own types.

Add it with `stet add PATH_TO_THIS_FOLDER local/coherence`, and then:

```stet
import local/coherence { Effects, Node, NodeId }

// Every node has to agree on each object's home.
fn home_of(key: Text) -> NodeId { key.size % 3 }

// Stands in for a network. A real program sends each message to the node `message.to`.
fn run(edit nodes: List<Node<Text, Int>>, take first: Effects<Text, Int>) {
  var pending: List<Effects<Text, Int>> = [first]
  while pending.pop() is some(effects) {
    for done in effects.completed { Console.print("operation {done.id}: {done.outcome}") }
    for message in effects.messages { pending.push(nodes[message.to].receive(message)) }
  }
}

fn main() {
  var nodes = List.filled_by(3, id => Node<Text, Int>.new(id, home_of, initial: 0))

  write = nodes[1].write(id: 1, key: "stock", value: 42)
  run(edit nodes, write)  // operation 1: written(0)

  read = nodes[0].read(id: 2, key: "stock")
  run(edit nodes, read)  // operation 2: read(42)
}
```

demo/main.stet is a longer program, which prints every message of a race between an eviction and a
recall.

| Call | What it does |
|-|-|
| `Node.new(id, home_of, initial)` | Makes a node. The objects whose home it is hold `initial` until they're written. |
| `read(id, key)` | Completes with `:read(value)`, at once if the node has a copy. |
| `write(id, key, value)` | Completes with `:written(replaced)`, at once if the node is the writer. |
| `evict(id, key)` | Completes with `:evicted`, once the copy is gone and the node has passed on any value that it wrote. |
| `hold(id, keys)` | Completes with `:held(value)` for each key, in one call and in that order, once the node is the writer of them all. It fails with a `HoldRefusal`: `:no_keys`, `:repeated_key` or `:id_in_use`. |
| `commit(id, values)` | Writes a value for each key of a completed hold, and ends it. It has no completion of its own. It fails with a `CommitRefusal`: `:not_held` or `:wrong_value_count`. |
| `give_up(id)` | Ends a hold without writing anything, whether or not it has completed. It has no completion of its own. It fails with a `GiveUpRefusal`, `:no_such_hold`, unless the node has begun a hold with this id and hasn't committed it or given it up. |
| `receive(message)` | Takes in a message. It fails with a `Refusal` if that's misrouted or doesn't fit the object's state. An order that only a home sends doesn't fit (`:unexpected`) unless it's from the object's home. That's every order but `share` and `grant_write`. |
| `access(key)` | Says whether the node's copy is `:read_write`, `:read_only` or `:no_access`. |
| `cached_keys()` | Lists what the node could evict: its copies, and any object whose grant a given-up hold has left on its way. |

A call that's refused changes nothing. An operation's `id` is any number that you choose, and comes
back in its completion. Only a node's holds need different ones, until they're committed or given up.

A `Message` can be encoded with `json` or `bytes` if your key and value can. Messages, completions
and their parts can be printed if your key and value can be printed by themselves, which an optional
or a list of bytes can't. To print those, put them in a `data` record.

## Changing objects as one step
To change a value that depends on its old one, or several objects together, hold them and then
commit. This moves 30 from one account to another:

```stet
import local/coherence { Effects, Node, NodeId, Outcome }

fn home_of(key: Text) -> NodeId { key.size % 3 }

// Delivers every message, and returns the outcomes of the operations that complete.
fn run(edit nodes: List<Node<Text, Int>>, take first: Effects<Text, Int>) -> List<Outcome<Int>> {
  var pending: List<Effects<Text, Int>> = [first], outcomes = List<Outcome<Int>>()
  while pending.pop() is some(effects) {
    for done in effects.completed { outcomes.push(done.outcome) }
    for message in effects.messages { pending.push(nodes[message.to].receive(message)) }
  }

  outcomes
}

fn main() {
  var nodes = List.filled_by(3, id => Node<Text, Int>.new(id, home_of, initial: 100))

  hold = nodes[1].hold(id: 1, keys: ["savings", "rent"])
  if run(edit nodes, hold) is [:held(savings), :held(rent)] {
    commit = nodes[1].commit(id: 1, values: [savings - 30, rent + 30])
    _ = run(edit nodes, commit)
  }

  for key in ["savings", "rent"] {
    read = nodes[2].read(id: 2, key)
    Console.print("{key}: {run(edit nodes, read)}")  // savings: [read(70)], rent: [read(130)]
  }
}
```

From a hold's completion until it's committed or given up, other nodes' reads, writes and holds of
its objects wait, and so do all the node's own later operations on them. When it ends, another node's
request goes first if the home's recall for it has been delivered. To leave one object as it was,
give back its value, which still counts as a write.

`hold` needs keys that can be sorted, so a record has to say `is Ordered`. A hold gathers its objects
one at a time, in that order, so it takes a round of messages for each one that the node isn't the
writer of. Meanwhile others may wait for those that it has.

## Giving up a hold
To call off a transfer, call `give_up(id)` in place of `commit`. You needn't wait for the hold to
complete. The call writes nothing, and returns the messages and completions of whatever can now go
on, which you handle like any others. With nothing waiting, the node keeps the copies that it has,
and sends nothing. The hold gets no completion afterwards, and its id can be used again at once.
Reads, writes and evictions can't be given up.

The node asks for nothing more on the hold's behalf, but a request that it has already sent can't be
called back. That's still granted, and makes the node the writer of that one object. Until then,
`cached_keys` lists the object, whatever its `access`. A read that's next in line can still use a read
copy, and the node's other operations on the object wait for the grant. That includes an eviction,
even if the node has no copy, so it may wait for another node's hold to end.

## What you have to do
- **Deliver each message exactly once,** including those that a node addresses to itself. Any delay
  and any order will do. Not every repeat can be detected, and one that gets in can break the rules
  below. A lost message or a dead node stalls the objects that it was involved with.
- **Let only the cluster's own nodes send messages.** A node refuses a home's order that names another
  sender, but a sender can be forged. Whoever can get a message to a node can read, change or take
  away objects.
- **Have all nodes agree on every object's home, for the cluster's whole life.** So a node that you
  add gets the same `home_of` as the rest, and is nobody's home. Otherwise an object can have two
  homes, each with a value of its own, which gives outdated reads and two writers at once. No node can
  tell, so don't count on a refusal.
- **Stop a node by these steps,** and go on delivering its messages as you take them:
  1. Begin nothing new on it.
  2. End every hold, by committing it or giving it up.
  3. Let its other operations complete.
  4. Evict everything that `cached_keys` lists, read copies too. A copy that's left behind can stall
     its object for good.
  5. Let those evictions complete.
  6. Send the node's messages. One of them may hold the only copy of a value.
- **Only stop a node that's no object's home.** Those steps don't make it safe to stop a home, and
  there's no recovery. A restarted home has forgotten its objects' values and who has copies, and
  hands out its initial value again. That can lose completed writes, give outdated reads and allow two
  writers at once, with no refusal.
- **Wait for a completion where order matters.** A node's operations on one object complete in the
  order that it began them, but those on different objects may overtake each other.
- **Don't treat a read and then a write as one step.** Another node's write may come between them.
  Use a hold for that.
- **Commit or give up each completed hold without first waiting for another operation.** Holds then
  never deadlock, however their keys overlap or are ordered, and however many each node has begun.

## What a node keeps
A home keeps an entry for an object while it knows of a copy, or has a request for it that's waiting
or being served. Once any node has been granted the right to write the object, the entry stays for
good, even if what was written is the initial value, or the grant was to a hold that's given up.
Otherwise the home forgets the object in the call that ends its last use, and it's then just like one
that was never used. So a key that turns out not to exist costs nothing once its readers have evicted
it. Other nodes keep nothing of an object that they've evicted, and no node keeps a hold that it has
committed or given up. One that's given up from behind other operations leaves a dead slot among
them. An object never has more of those than it has operations waiting.

An entry takes 300 to 600 bytes, plus the key, the value and the ids of the nodes that have a copy
now. The table of entries frees its spare room each time a quarter of them have gone. With that room
counted, a home has up to about a kilobyte for each entry that it keeps, however many it once had,
and at most a few kilobytes if it keeps none, apart from its initial value.

An idle entry or copy has room for its value only once, whatever the value's type and however busy
the object once was. The rest doesn't grow with the value. So with arrays of 4,096 bytes, each takes
at most 5.5 KiB, spare room included, apart from a fixed amount for each node.

## How it works
A home serves one request at a time for each object, in the order that they arrive, and waits for
the requester to confirm its grant. A node answers a recall at once, whatever it's waiting for, and
keeps a copy that it's evicting until the home has answered. So a recall that crosses an eviction
still finds the value, and the home knows to drop the late write-back. protocol/line.stet is a
node's side of an object, and protocol/entry.stet is the home's.

The one exception is an object that a hold has locked, whose recall is answered when it ends. To the
home, that's just a slow writer, so holds need no messages of their own. protocol/hold.stet has the
two rules that keep them from deadlocking. A grant that a given-up hold had asked for is confirmed
like any other, and locks nothing.

## What's proved
proved.stet connects any number of real `Node`s, which begin any operations on any objects, commit
or give up their holds at any time, and get each other's messages in any order. It assumes that:

- The nodes share one `home_of`, which returns the id of one of them.
- Each message arrives once and unchanged, and none comes from outside the cluster. A node takes a
  message's sender on trust.
- No node stops or restarts.

The proofs are checked for Int keys and values. The protocol only uses a key to look things up and to
sort a hold's keys, and never looks into a value.

Below, a commit counts as a write. A hold *locks* each object as it gathers it, until the hold ends.
For each object:

- While one node can write it, no other can read it or write it.
- Every read and every hold returns the latest completed write, or the home's initial value if
  there's been none, and a write replaces that same value.
- When a write completes, no other node has a copy that it could read.
- From a hold's completion to its end, the holder stays the writer, and no read, write or other
  hold of it completes on any node.
- If it's one of a hold's objects, its new value is the latest from the very call that commits. So
  once anyone has seen one of a commit's values, nobody gets an older value of any of its objects.
- Giving up a hold doesn't change the object's value, though it may let the node's own waiting writes
  complete in that call.
- A hold that's given up gets no completion, in that call or later. If its id is used again, only the
  new hold completes, once and on its own objects.
- No eviction or recall changes what later reads return, however the two race, and nor does anything
  that's done to another object.
- Once a node's eviction of it has completed, that node gets no copy of it, and no message about it
  unless it's the home, until a later operation of its own asks for it.
- If a node has no operation waiting on it and `cached_keys` doesn't list it, the node has no copy,
  and none is on its way there.
- If no node has ever begun to write or hold it, and none has a copy or an operation waiting, then no
  node keeps a record of it, not even its home. The other rules here hold however often it's
  forgotten.
- A node's operations on it complete in order, each with its own id and key, and none twice. Those
  behind a hold wait for its end.
- Every message is addressed to a node that exists, and none is refused.
- The messages run out: n operations on it cause at most 6n in all, however long a hold lasts.
- A request that a node has sent to the home is answered, however many others are begun. Nothing sets
  it back, and some message is always on its way that brings the answer closer, unless a hold has
  locked the object. Then it may wait for that hold to end, even if the hold hasn't completed yet. How
  long it takes depends on your network, and on when you end your holds.

Across all the objects, there's no deadlock. When no message is left and every completed hold has
ended, every operation has completed, including each hold that wasn't given up.

These are proved of a single `Node` too, whatever messages it's given:

- `read`, `write`, `evict`, `hold`, `commit`, `give_up` and `receive` always end and never panic, if
  that's true of your `home_of` and memory doesn't run out. That covers the two loops that `stet add`
  reports, and your program can say `must not panic`.
- A call changes only the objects that it's about. It may also let a waiting hold go on, which can
  then ask for its other objects, lock them and complete. A call that's refused changes nothing.
- A hold or a commit is refused just when one of its reasons applies, and with the first that does.
  `give_up` is refused just when the node has no record of a hold with that id.
- A read or a write completes at once, with no message, if `access` allows it and the node's earlier
  operations on the object are over. A hold is over once it's committed or given up.
- A hold completes on all its objects in one call, as soon as the node is the writer of them all and
  has no earlier operation on any. Once it's committed or given up, it's no longer among the node's
  holds or operations.
- A node only becomes the writer if it asked to write, and only the writer passes an object on. The
  writer gives up its copy only by passing it on, or after it has asked to evict it. No message takes
  away an object that a hold has locked.
- An order that only a home sends is refused if its sender isn't the object's home. No message with
  any other sender changes a copy that the node has, or takes it away.
- A home only takes a reply from a node that it's waiting for.
- A call does all the work that the node can do just then, and returns every message and completion
  that comes of it.
- A node forgets an object just when it has no copy of it, no operation on it and no grant of it
  still to come, apart from its entry if it's the home.
- A home has an entry for an object just when it has ever granted the right to write it, knows of a
  copy, or has a request that's waiting or being served. No other node has one.
- `cached_keys` has just the objects whose `access` isn't `:no_access` or whose grant a given-up hold
  has left on its way, once each.

To follow the proof, start with proved.stet. In proofs/, model.stet is the plain variable that an
object has to act like, and calls.stet and gathering.stet say what a call of a `Node` does.
world.stet proves the rules for one object in small steps, and mirror.stet carries them over to the
real nodes. budget.stet and distance.stet show why requests are answered, and holds.stet and
deadlock.stet why holds complete.

## What's only tested
- A cluster with other types of keys and values. With Text values, the tests check it against a
  plain model, in every state that one object can reach on two or three nodes with short queues
  (two, with holds), in every order of three overlapping holds, any of which may be given up, and in
  random runs with up to seven nodes or six objects. With Text keys, four nodes make racing
  transfers.
- That a hold's completions come in the order of its keys, and that one which completes at once sends
  no message.
- That a hold of several objects completes while other nodes never stop beginning new ones. The
  proofs cover each of its requests, and any run in which operations stop being begun.
- That when a hold is committed or given up, a recall that has reached the node goes before its own
  operations, and with nothing waiting the call sends nothing. Also that the node then asks for
  nothing that its other operations don't need, though the limit of 6n messages is proved.
- That a node keeps its copy until it's evicted or another node needs it.
- That a node which has stopped by the steps above can be replaced by a new one with the same id,
  while the others stay busy.
- Encoding and printing messages.
- Runs with 100,000 readers, objects, waiting operations, holds or keys in one hold, and giving up
  that many holds in order, or shuffled.
- How many bytes a node holds, and that it frees the room of a burst once that's over, dead slots
  included. That's tested with Int keys, and with values that are Ints or arrays of 4,096 or 10,000
  bytes. The proofs only say which objects and holds it has a record of.
- Use from another project. test/importer.sh adds the package to one, runs the examples above and the
  demo there, and makes releases, one of them under `must not panic`.
