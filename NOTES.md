# Notes

## Open questions
None.

## Rules that must always hold
1. While I can write an object, nobody else can read it or write it. So my write doesn't complete
   until every other copy has been invalidated.
2. My read returns the latest write that has completed, on any node.
3. Neither evicting an object nor forgetting it changes what an operation returns. A written value
   is never lost, even if it's being recalled as I evict it.
4. If the messages are delivered and completed holds are committed or given up, each of my operations
   completes, and only once. That includes the holds that I don't give up, however their keys overlap
   and however many I've begun.
5. Nobody reads or changes an object from my hold's completion until I commit it or give it up, so no
   update is lost.
6. A commit is one step: once anyone has seen one of its values, nobody gets an older value of any of
   its objects.
7. A hold that I give up writes nothing, and gets no completion afterwards, even if I use its id
   again.
8. Once my eviction has completed, I get no copy of the object, and no message about it unless I'm
   its home, until a later operation of mine asks for it.
9. A node that has no operation waiting and lists nothing to evict has no copy, and none is on its
   way to it.
10. An object that nobody has been granted for writing, has a copy of or is asking for takes no
    memory on any node.
11. An idle entry or copy keeps room for its value only once.

## Other rules
The owner has settled this one:
- A request has reached a holder that's also the home once the home's recall to itself is delivered.

These were our own choices:
- An operation takes effect during the call that returns its completion. A read's value is the latest
  at that moment, and may be replaced while the caller is using it.
- An operation has no time limit.
- A writer whose object is read by another node keeps a read copy. So if a hold's end lets another
  node read, the holder's own reads that are next in line complete in that call.
- Evicting an object that the node has no copy of, and no grant of still to come, completes at once,
  even if another node holds it.
- A copy that's being evicted counts as `:no_access`, and a read behind it fetches a new one.
- A hold asks for nothing and keeps no other node waiting until its node's earlier operations on all
  its objects are over.
- A hold that has several faults is refused for the first of: no key, a repeated key, an id in use.
- A message that's addressed to another node is refused as `:wrong_node`, whoever sent it.
