# Notes

## Open questions
- **What does "reliably delivered" promise?** It's taken to mean that each message arrives exactly
  once, after any delay and in any order. A transport that can repeat a message has to drop the
  repeats, and a node that crashes isn't recovered. One repeated request to write is enough to lose
  the written value and stall the object. The alternative is to number the messages, which changes
  their encoding.
- **What does an object hold before its first write?** SPEC.md doesn't say. It holds the initial
  value that its home was made with.
- **Should a home ever forget an object?** It never does, so reading a million different keys costs
  it about 450 MB for good, even if none was written. The alternative is to drop the entry of an
  unwritten object once nobody has a copy. Freeing a written one would need a call that deletes it.
- **Do messages have to print when the key or value is a bare optional or a list of bytes?** They
  don't, though they work and encode. A trait of the package's own could print them, but it needs an
  experimental part of Stet, and callers' generic code that asks for `Shown` would stop compiling.

## Rules that must always hold
1. While I can write an object, nobody else can read it or write it.
2. My read returns the latest write that has completed, on any node.
3. My write doesn't complete until every other copy has been invalidated.
4. A value that I wrote isn't lost when I evict it, even if it's being recalled just then.
5. If the messages are delivered, each of my operations completes, and only once.

## Other rules
- An operation takes effect during the call that returns its completion. A read's value is the latest
  at that moment, and may be replaced while the caller holds it.
- Operation ids aren't checked, so two operations with the same id both complete with it.
- An operation can't be canceled, and has no time limit.
- Evicting an object that the node has no copy of completes at once.
- A copy that's being evicted counts as `:no_access`, and a read behind it fetches a new one.
- A writer whose object is read by another node keeps a read copy.
- A message's sender is taken on trust, so only the cluster's own nodes may be able to send one.
