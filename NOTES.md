# Notes

## Open questions
- When has another node's request "reached the holder", if the holder is also the object's home? We
  took it to be when the home's recall is delivered, as for any other holder. A home sends that to
  itself, so if it commits before delivering it, its own waiting operations go first.

## Rules that must always hold
1. While I can write an object, nobody else can read it or write it.
2. My read returns the latest write that has completed, on any node.
3. My write doesn't complete until every other copy has been invalidated.
4. A value that I wrote isn't lost when I evict it, even if it's being recalled just then.
5. If the messages are delivered and completed holds are committed, each of my operations completes,
   and only once. That includes holds, however their keys overlap and however many I've begun.
6. An object that nobody has written, has a copy of or is asking for takes no memory on any node.
7. Forgetting an object never changes what my operation returns: a written value is never lost, and
   a write still waits for every other copy.
8. Nobody reads or changes an object between my hold's completion and its commit, so no update is
   lost.
9. A commit is one step: once anyone has seen one of its values, nobody gets an older value of any of
   its objects.

## Other rules
The owner has settled these:
- "Reliably delivered" means that each message arrives exactly once, after any delay and in any
  order. Dropping repeats is the transport's job, and a node that crashes isn't recovered.
- An object that has never been written holds the initial value that its home was made with.
- Messages needn't print when the key or the value is a bare optional or a list of bytes.
- A home forgets an object, and frees its room, in the call that makes all of these true: no node has
  ever been granted the right to write it, the home knows of no copy, and no request for it is
  waiting or being served. It's then just like an object that was never used.
- An object that has been written is kept for good, even if what was written is the initial value.
- A hold takes its place among the node's operations on all its objects when it's begun. It completes
  once the earlier ones are over and the node is the writer of them all, with no message if that's
  already so.
- From a hold's completion to its commit, every other operation on its objects that needs a copy
  waits, and so do all of the holder's own. Waiting causes no refusal and no retry.
- At a commit, a request that has reached the holder goes before the holder's own waiting operations.
  With nothing waiting, the node stays the writer and sends nothing.
- A commit counts as a write of each object, even if it gives back the same value.
- A node keeps nothing of a committed hold, so its id can be used again.

These were our own choices:
- An operation takes effect during the call that returns its completion. A read's value is the latest
  at that moment, and may be replaced while the caller holds it.
- Only a hold's id is checked, and only against the node's uncommitted holds. Any other two
  operations with the same id both complete with it.
- A hold that has several faults is refused for the first of: no key, a repeated key, an id in use.
- A hold asks for nothing and keeps nobody else waiting until the node's earlier operations on all its
  objects are over. It then gathers them one at a time, in ascending order of key.
- If a commit lets another node read, the holder keeps a read copy, so its own reads that are next
  in line complete in that call.
- An operation can't be canceled, and has no time limit.
- Evicting an object that the node has no copy of completes at once, even if another node holds it.
- A copy that's being evicted counts as `:no_access`, and a read behind it fetches a new one.
- A writer whose object is read by another node keeps a read copy.
- A message's sender is taken on trust, so only the cluster's own nodes may be able to send one.
