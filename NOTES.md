# Notes

## Open questions
None.

## Rules that must always hold
1. While I can write an object, nobody else can read it or write it.
2. My read returns the latest write that has completed, on any node.
3. My write doesn't complete until every other copy has been invalidated.
4. A value that I wrote isn't lost when I evict it, even if it's being recalled just then.
5. If the messages are delivered, each of my operations completes, and only once.
6. An object that nobody has written, has a copy of or is asking for takes no memory on any node.
7. Forgetting an object never changes what my operation returns: a written value is never lost, and
   a write still waits for every other copy.

## Other rules
The owner has settled these:
- "Reliably delivered" means that each message arrives exactly once, after any delay and in any
  order. Dropping repeats is the transport's job, and a node that crashes isn't recovered.
- An object that has never been written holds the initial value that its home was made with.
- Messages needn't print when the key or the value is a bare optional or a list of bytes.
- A home forgets an object, and frees its room, in the call that makes all of these true: no node has
  ever been granted the right to write it, the home knows of no copy, and no request for it is
  waiting or being served. It's then just like an object that was never used.
- An object that has been written is kept for good, even if what was written is the initial value.

These were our own choices:
- An operation takes effect during the call that returns its completion. A read's value is the latest
  at that moment, and may be replaced while the caller holds it.
- Operation ids aren't checked, so two operations with the same id both complete with it.
- An operation can't be canceled, and has no time limit.
- Evicting an object that the node has no copy of completes at once.
- A copy that's being evicted counts as `:no_access`, and a read behind it fetches a new one.
- A writer whose object is read by another node keeps a read copy.
- A message's sender is taken on trust, so only the cluster's own nodes may be able to send one.
