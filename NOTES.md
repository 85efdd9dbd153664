# Notes

## Open questions
None.

## Rules that must always hold
1. While I can write an object, nobody else can read it or write it. So my write doesn't complete
   until every other copy has been invalidated.
2. My read returns the latest write that has completed, on any node.
3. Neither evicting an object nor forgetting it changes what an operation returns. A written value
   is never lost, even if it's being recalled as I evict it.
4. If the messages are delivered and completed holds are committed or given up, each of my operations
   completes, and only once. That includes the holds that I don't give up, however their keys overlap
   and however many I've begun.
5. Nobody reads or changes an object from my hold's completion until I commit it or give it up, so no
   update is lost.
6. A commit is one step: once anyone has seen one of its values, nobody gets an older value of any of
   its objects.
7. A hold that I give up writes nothing, and gets no completion afterwards, even if I use its id
   again.
8. Once my eviction has completed, I get no copy of the object, and no message about it unless I'm
   its home, until a later operation of mine asks for it.
9. A node that has no operation waiting and lists nothing to evict has no copy, and none is on its
   way to it.
10. An object that nobody has been granted for writing, has a copy of or is asking for takes no
    memory on any node.
11. An idle entry or copy keeps room for its value only once.

## Other rules
The owner has settled these:
- A hold takes its place among the node's operations on all its objects when it's begun. It completes
  once the earlier ones are over and the node is the writer of them all. Waiting for a hold causes no
  refusal and no retry.
- When a hold ends, a request that has reached the holder goes before the holder's own waiting
  operations. It has reached the holder once the home's recall is delivered, even if the holder is
  the home. With nothing waiting, the node keeps the copies that it has.
- A node keeps nothing of a hold that has ended, and asks for nothing more on its behalf.
- A home keeps an object that it has granted for writing even if what was written is the initial
  value, or the grant was to a hold that's given up. It forgets any other, and frees its room, in the
  call that ends its last use.
- With arrays of 4,096 bytes as values, an idle entry or copy takes at most 5.5 KiB.

These were our own choices:
- An operation takes effect during the call that returns its completion. A read's value is the latest
  at that moment, and may be replaced while the caller is using it.
- An operation has no time limit.
- A home serves the requests for an object one at a time, in the order that they arrive.
- A writer whose object is read by another node keeps a read copy. So if a hold's end lets another
  node read, the holder's own reads that are next in line complete in that call.
- Evicting an object that the node has no copy of, and no grant of still to come, completes at once,
  even if another node holds it.
- A copy that's being evicted counts as `:no_access`, and a read behind it fetches a new one.
- A hold asks for nothing and keeps no other node waiting until its node's earlier operations on all
  its objects are over.
- A hold or a commit that has several faults is refused for the first in README.md's table.
- A message that's addressed to another node is refused as `:wrong_node`, whoever sent it. Any
  other order but `share` and `grant_write` is refused as `:unexpected` unless it's from the home.
