# Reviews

## 2027-01-08, at 0c9c67d
I found no wrong value, lost write, deadlock or panic in a cluster that's used as README.md asks.
There's one bug, in how much memory a home keeps.

### Bug: with a large fixed-size value, a home keeps two to six times the value for each object
**Input.** Use `Node<Int, [u8; 4096]>`, as for pages of memory, with node 0 as every object's home.
For each key in turn, nodes 1 to 5 all begin to read it, then all begin to write it, and then all
begin to evict it. Deliver every message, oldest first, after each of those three steps. No copy,
operation or message is left.

**Right answer.** About 5 KB for each object at most. README.md says that an entry takes "300 to 600
bytes, plus the key, the value and the ids of the nodes that have a copy now", and "up to about a
kilobyte" with the spare room counted.

**What it did.** It kept 21 KB to 26 KB for each. With 65,536 keys, whose values come to 256 MiB, the
built program took 1,320 MiB. With the same bytes in a `List<u8>`, it took 301 MiB. These are the
bytes kept for each object, measured as by `fits_in` in tests/memory.tests:

| Run | Keys | `Int` | 4,096 bytes in a `List<u8>` | `[u8; 4096]` |
|-|-|-|-|-|
| Node 1 alone writes and evicts | 1,024 | 440 | 4,576 | 8,752 |
| The same | 1,025 | 744 | 4,896 | 13,136 |
| Five nodes, as above | 1,024 | 600 | 4,832 | 21,248 |
| The same | 1,025 | 904 | 5,152 | 25,632 |

### For the owner to decide
README.md or NOTES.md names each of these gaps, and I saw each do harm. The home of "a" is node 0,
and it starts at 100.

1. **A node can become the writer after its eviction has completed** (the open question in NOTES.md).
   Node 2 holds "a". Node 1 begins a hold of it, gives that up, and evicts it, which completes at once.
   Its `cached_keys()` is empty and no message is on its way, so it looks safe to stop. Node 2 commits
   7, and the only copy goes to node 1. With node 1 replaced by a new node, the 7 is lost, and node 2's
   read never completes. README.md's way around it works, but needs the caller to remember the keys of
   each hold that it gave up, since no call lists the grants still to come.
2. **A restarted home gives wrong answers, where README.md only warns of a stall.** Node 1 writes 5 to
   "a", and node 0 is replaced by a new node with the same id. Node 2 reads 100, and once it writes,
   nodes 1 and 2 are both `:read_write`. Nothing is refused. It's settled that a crashed node isn't
   recovered, but this also happens to a home that's stopped by README.md's steps for stopping a node.
3. **A repeated message can give an outdated read** (settled as the transport's job). Node 1 reads "a",
   node 2 writes 5, and node 1 begins another read. Given its first `grant_read` again, it reads 100.
4. **A stranger can take an object.** Node 1 writes 5 to "a", and is given `forward_write(99)` from node
   99, which isn't the home. It sends the only copy to node 99. NOTES.md says that senders are taken on
   trust, but README.md's "What you have to do" doesn't.

### What I tried
All of it was from other projects that had added the package.

- Ten million random steps against a model of my own, on one to five nodes, with odd Text keys, ids
  that tie or are the least and greatest Int, 157,000 holds given up, and each message sent through
  JSON or bytes. It checked the values, the order of completions and of a hold's keys, the refusals
  over ids, that no request is sent without need, the limit of 6n messages, and that everything ends.
- Tuples, bytes, Chars and ranged numbers as keys, and infinite floats, optionals, `()`, Maps, Frozen
  texts, Decimals and variants as values, through both encodings and a release.
- Releases under `must not panic` with three more pairs of types. All passed, in a little over five
  minutes when run side by side.
- Twelve loads at 20,000 and at 200,000, among them one id given up again and again behind a long
  queue, a wide hold behind many small ones, and that many nodes giving up at once. Each took under a
  second. A value of a megabyte only slowed the reads that return it.
- Two holders that each wait to read the other's object. They stall, as README.md warns, and giving up
  one hold lets the other node's read complete.

### What's called proved
Each rule in README.md has claims that say as much, given that no node stops or restarts and that no
message comes from outside the cluster. `holds_never_deadlock` also requires `could_watch` of every
key. That's true of any run, but a comment argues it, and no proof does.

## 2027-01-08, at 67be28d
A second review of the same code, which looked where the first didn't. I found no new bug. The memory
bug above is still open.

### For the owner to decide
README.md rules out each of these uses, and I saw each do harm. Every object starts at 100, the home
of "a" is node 0, and every message is delivered after each step.

1. **Nodes that disagree on a home allow two writers, and nothing is refused.** Growing a cluster can
   cause that. Nodes 0 to 2 use README.md's `key.size % 3`, and a new node 3 uses `key.size % 4`.
   Node 1 writes 5 to "savings". Node 3 reads 100, and once it writes, both are `:read_write`.
   "What you have to do" doesn't mention `home_of`. Only the example's comment and the proofs'
   assumptions do.
2. **A repeated request can lose a completed write,** which is worse than the outdated read above.
   - Node 1 writes 5 to "a", evicts it and writes 9. The home is given the `write_back(5)` again, and
     accepts it. Node 2 then reads 5, and once it writes, both nodes are `:read_write`. The only sign
     is that node 1 refuses the home's `evicted`.
   - Node 1 writes 5 to "a", and the home is given its `request(write)` again. Node 1 is told to pass
     the object to itself, and refuses its own `grant_write(5)`. No node has the 5 any more, and later
     reads and writes of "a" never complete.
3. **Restarting a node that only had a read copy stalls the object for good.** Node 1 reads "a", and
   is replaced by a new node with the same id. Node 2 begins a write, and node 1 refuses the
   `invalidate`. That write and later reads never complete, though every node is up and the home
   has the value. "What you have to do" doesn't plainly say to evict read copies before stopping.

### What I tried
All of it was from other projects that had added the package.

- The ticket's promise that a program which gives up no hold sees no change. Three million random
  steps gave the same messages, completions, refusals, JSON and bytes here as at 74c1afd.
- Stopping nodes that aren't homes by README.md's steps, and replacing them while the others stay
  busy: 105,000 stops in five million random steps. No value was lost or outdated, no message was
  left for a stopped node, and every operation that wasn't given up completed.
- 200,000 of those steps built as JavaScript and as Wasm. Both matched the native build.
- Four cores sharing a cluster through a locked port. Each of 200,000 transfers was committed or
  given up, and the money added up.
- Printing with eight more pairs of types, among them `u8`, Chars that are brackets, UUIDs, recursive
  variants and types with their own `text`.
- Every kind of message, cut short at every byte or written twice, in both encodings. None of those
  decoded. A 200 MB value, a value nested to the encoders' limit and a saved outbox all read back.
- Fixed-size values of 4 KiB to 2 MiB, in `main`, in tasks and on other cores. None ran out of stack,
  though from 64 KiB the build warns that a task may need about eleven times the value.
- Releases under `must not panic` with keys that can't be sorted, with recursive values, and with
  UUID keys and float values. All passed, each in under three minutes.
- 100,000 rounds of a read, an eviction, a hold and giving it up, with tables of about 50,000 to
  130,000 entries at sizes where they might grow, keys and ids in strides of up to 2^44, and a
  `home_of` that carries a million entries. Each took about a quarter of a second at most.
- A home's memory with Ints, after 1 to 65 nodes had competed for each object and a burst of unwritten
  ones had gone. An idle entry took at most 1,080 bytes, about as README.md says.
- A hold that has locked "a" and waits on a dead home for "b". Another node's read of "a" waits, and
  completes once the hold is given up.
