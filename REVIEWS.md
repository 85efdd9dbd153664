# Reviews

## 2027-01-08, at 0c9c67d
I found no wrong value, lost write, deadlock or panic in a cluster that's used as README.md asks.
There's one bug, in how much memory a home keeps.

### Bug: with a large fixed-size value, a home keeps two to six times the value for each object
**Input.** Use `Node<Int, [u8; 4096]>`, as for pages of memory, with node 0 as every object's home.
For each key in turn, nodes 1 to 5 all begin to read it, then all begin to write it, and then all
begin to evict it. Deliver every message, oldest first, after each of those three steps. No copy,
operation or message is left.

**Right answer.** About 5 KB for each object at most. README.md says that an entry takes "300 to 600
bytes, plus the key, the value and the ids of the nodes that have a copy now", and "up to about a
kilobyte" with the spare room counted.

**What it did.** It kept 21 KB to 26 KB for each. With 65,536 keys, whose values come to 256 MiB, the
built program took 1,320 MiB. With the same bytes in a `List<u8>`, it took 301 MiB. These are the
bytes kept for each object, measured as by `fits_in` in tests/memory.tests:

| Run | Keys | `Int` | 4,096 bytes in a `List<u8>` | `[u8; 4096]` |
|-|-|-|-|-|
| Node 1 alone writes and evicts | 1,024 | 440 | 4,576 | 8,752 |
| The same | 1,025 | 744 | 4,896 | 13,136 |
| Five nodes, as above | 1,024 | 600 | 4,832 | 21,248 |
| The same | 1,025 | 904 | 5,152 | 25,632 |

### For the owner to decide
README.md or NOTES.md names each of these gaps, and I saw each do harm. The home of "a" is node 0,
and it starts at 100.

1. **A node can become the writer after its eviction has completed** (the open question in NOTES.md).
   Node 2 holds "a". Node 1 begins a hold of it, gives that up, and evicts it, which completes at once.
   Its `cached_keys()` is empty and no message is on its way, so it looks safe to stop. Node 2 commits
   7, and the only copy goes to node 1. With node 1 replaced by a new node, the 7 is lost, and node 2's
   read never completes. README.md's way around it works, but needs the caller to remember the keys of
   each hold that it gave up, since no call lists the grants still to come.
2. **A restarted home gives wrong answers, where README.md only warns of a stall.** Node 1 writes 5 to
   "a", and node 0 is replaced by a new node with the same id. Node 2 reads 100, and once it writes,
   nodes 1 and 2 are both `:read_write`. Nothing is refused. It's settled that a crashed node isn't
   recovered, but this also happens to a home that's stopped by README.md's steps for stopping a node.
3. **A repeated message can give an outdated read** (settled as the transport's job). Node 1 reads "a",
   node 2 writes 5, and node 1 begins another read. Given its first `grant_read` again, it reads 100.
4. **A stranger can take an object.** Node 1 writes 5 to "a", and is given `forward_write(99)` from node
   99, which isn't the home. It sends the only copy to node 99. NOTES.md says that senders are taken on
   trust, but README.md's "What you have to do" doesn't.

### What I tried
All of it was from other projects that had added the package.

- Ten million random steps against a model of my own, on one to five nodes, with odd Text keys, ids
  that tie or are the least and greatest Int, 157,000 holds given up, and each message sent through
  JSON or bytes. It checked the values, the order of completions and of a hold's keys, the refusals
  over ids, that no request is sent without need, the limit of 6n messages, and that everything ends.
- Tuples, bytes, Chars and ranged numbers as keys, and infinite floats, optionals, `()`, Maps, Frozen
  texts, Decimals and variants as values, through both encodings and a release.
- Releases under `must not panic` with three more pairs of types. All passed, in a little over five
  minutes when run side by side.
- Twelve loads at 20,000 and at 200,000, among them one id given up again and again behind a long
  queue, a wide hold behind many small ones, and that many nodes giving up at once. Each took under a
  second. A value of a megabyte only slowed the reads that return it.
- Two holders that each wait to read the other's object. They stall, as README.md warns, and giving up
  one hold lets the other node's read complete.

### What's called proved
Each rule in README.md has claims that say as much, given that no node stops or restarts and that no
message comes from outside the cluster. `holds_never_deadlock` also requires `could_watch` of every
key. That's true of any run, but a comment argues it, and no proof does.
