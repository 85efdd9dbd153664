# Notes

## Open questions
None.

## Rules that must always hold
1. While I can write an object, nobody else can read it or write it.
2. My read returns the latest write that has completed, on any node.
3. My write doesn't complete until every other copy has been invalidated.
4. A value that I wrote isn't lost when I evict it, even if it's being recalled just then.
5. If the messages are delivered and completed holds are committed or given up, each of my operations
   completes, and only once. That includes the holds that I don't give up, however their keys overlap
   and however many I've begun.
6. An object that nobody has been granted for writing, has a copy of or is asking for takes no memory
   on any node.
7. Forgetting an object never changes what my operation returns: a written value is never lost, and
   a write still waits for every other copy.
8. Nobody reads or changes an object from my hold's completion until I commit it or give it up, so no
   update is lost.
9. A commit is one step: once anyone has seen one of its values, nobody gets an older value of any of
   its objects.
10. Giving up a hold writes nothing.
11. A hold that I've given up gets no completion afterwards, even if I use its id again.
12. Once my eviction has completed, I get no copy of the object, and no message about it unless I'm
    its home, until a later operation of mine asks for it.
13. A node that has no operation waiting and lists nothing to evict has no copy, and none is on its
    way to it.
14. An idle entry or copy keeps room for its value only once.

## Other rules
The owner has settled these:
- "Reliably delivered" means that each message arrives exactly once, after any delay and in any
  order. Dropping repeats is the transport's job, and a node that crashes isn't recovered.
- An object that has never been written holds the initial value that its home was made with.
- Messages needn't print when the key or the value is a bare optional or a list of bytes.
- A home forgets an object, and frees its room, in the call that makes all of these true: no node has
  ever been granted the right to write it, the home knows of no copy, and no request for it is
  waiting or being served. It's then just like an object that was never used.
- A home keeps for good an object that it has granted for writing, even if what was written is the
  initial value, or the grant was to a hold that's given up.
- A hold takes its place among the node's operations on all its objects when it's begun. It completes
  once the earlier ones are over and the node is the writer of them all, with no message if that's
  already so.
- A hold ends when it's committed or given up. It can be given up whether or not it has completed,
  and that has no completion of its own. Reads, writes and evictions can't be given up.
- From a hold's completion to its end, every other operation on its objects that needs a copy waits,
  and so do all of the holder's own. Waiting causes no refusal and no retry.
- When a hold ends, a request that has reached the holder goes before the holder's own waiting
  operations. With nothing waiting, the node keeps the copies that it has and sends nothing.
- A request has reached a holder that's also the home once the home's recall to itself is delivered.
- A commit counts as a write of each object, even if it gives back the same value.
- A node keeps nothing of a hold that has ended, and asks for nothing more on its behalf. Its id can
  be used again at once.
- Giving up is refused, and changes nothing, unless the node has a hold with that id that hasn't
  ended.
- While a grant that a given-up hold asked for is still to come, `cached_keys` lists the object, once,
  and an eviction of it waits. That completes once the grant has come and the copy has gone.

These were our own choices:
- An operation takes effect during the call that returns its completion. A read's value is the latest
  at that moment, and may be replaced while the caller holds it.
- Only a hold's id is checked, and only against the node's holds that haven't ended. Any other two
  operations with the same id both complete with it.
- A hold that has several faults is refused for the first of: no key, a repeated key, an id in use.
- A hold asks for nothing and keeps nobody else waiting until the node's earlier operations on all
  its objects are over. It then gathers them one at a time, in ascending order of key.
- If a hold's end lets another node read, the holder keeps a read copy, so its own reads that are
  next in line complete in that call.
- A request that a hold has sent isn't called back when the hold is given up. Its grant makes the
  node the writer, and locks nothing. Until then a read that's next in line can use the node's read
  copy, and its other operations on that object wait.
- An operation has no time limit.
- Evicting an object that the node has no copy of, and no grant of still to come, completes at once,
  even if another node holds it.
- A copy that's being evicted counts as `:no_access`, and a read behind it fetches a new one.
- A writer whose object is read by another node keeps a read copy.
- A message that's addressed to another node is refused as `:wrong_node`, whoever sent it.
