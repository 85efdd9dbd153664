// A hold's request can't be called back, so its grant still comes after the hold is given up.

import coherence { Effects, Outcome }
import ./bank { Bank, new_bank, nothing, restart }
import ./network { done }

// Node 2's hold 0 has "b". Node 1's hold 1 has locked "a", and has asked for "b".
fn stuck_transfer() -> Bank {
  var bank = new_bank()
  bank.finish(bank.nodes[2].hold(0, ["b"]))
  expect bank.finish(bank.nodes[1].hold(1, ["a", "b", "c"])).is_empty()
  bank
}

test "a half-gathered hold lets go at once, and its last request is granted later" {
  var bank = stuck_transfer()
  expect bank.finish(bank.nodes[3].read(2, "a")).is_empty()
  expect bank.finish(bank.nodes[1].give_up(1)) == [done(2, "a", :read(100))]
  expect bank.finish(bank.nodes[2].commit(0, [7])).is_empty()
  expect ["a", "b", "c"].map(key => bank.nodes[1].access(key))
    == [:read_only, :read_write, :no_access]
  expect bank.fetch(3, "b") == 7
}

test "a late grant completes nothing for a new hold of other keys with the same id" {
  var bank = stuck_transfer()
  expect bank.nodes[1].give_up(1) == nothing
  expect bank.finish(bank.nodes[1].hold(1, ["d"])) == [done(1, "d", :held(100))]
  expect bank.finish(bank.nodes[2].commit(0, [7])).is_empty()
  expect bank.fetch(3, "b") == 7
}

test "an operation that needs the object uses the late grant, and doesn't ask again" {
  var bank = stuck_transfer()
  expect bank.nodes[1].give_up(1) == nothing
  outcome = each(Outcome<Int>.read(7), Outcome<Int>.written(7), Outcome<Int>.held(7))
  begun = match outcome {
    :read(_) => bank.nodes[1].read(1, "b")
    :written(_) => bank.nodes[1].write(1, "b", 8)
    else => bank.nodes[1].hold(1, ["b"])
  }

  expect begun == nothing
  expect bank.finish(bank.nodes[2].commit(0, [7])) == [done(1, "b", outcome)]
}

// If the grant locked "b" for hold 2, that and hold 3 would each wait for the other.
test "a late grant doesn't let a new hold lock its keys out of order" {
  var bank = stuck_transfer()
  expect bank.nodes[1].give_up(1) == nothing
  expect bank.finish(bank.nodes[3].hold(3, ["a", "b"])).is_empty()
  expect bank.finish(bank.nodes[1].hold(2, ["a", "b"])).is_empty()
  expect bank.finish(bank.nodes[2].commit(0, [7]))
    == [done(3, "a", :held(100)), done(3, "b", :held(7))]
  expect bank.finish(bank.nodes[3].give_up(3)) == [done(2, "a", :held(100)), done(2, "b", :held(7))]
}

// Node 2's hold 0 has "a".
fn held_by_another() -> Bank {
  var bank = new_bank()
  bank.finish(bank.nodes[2].hold(0, ["a"]))
  bank
}

test "a late grant passes on to the next writer, and leaves its node with nothing" {
  var bank = held_by_another()
  expect bank.finish(bank.nodes[1].hold(1, ["a"])).is_empty()
  expect bank.finish(bank.nodes[1].give_up(1)).is_empty()
  expect bank.finish(bank.nodes[3].write(2, "a", 9)).is_empty()
  expect bank.nodes[1].cached_keys() == ["a"]

  expect bank.finish(bank.nodes[2].commit(0, [7])) == [done(2, "a", :written(7))]
  expect bank.nodes[1].access("a") == :no_access and bank.nodes[1].cached_keys().is_empty()
}

test "an eviction waits for a late grant, and the node can then be replaced with no value lost" {
  var bank = new_bank()
  bank.finish(bank.nodes[2].hold(0, ["b"]))

  // The hold asks for "b" either at once, or when it has locked "a".
  (keys, locked): (List<Text>, List<Text>) = each((["b"], []), (["a", "b", "c"], ["a"]))
  expect bank.finish(bank.nodes[1].hold(1, keys)).is_empty()

  evicts_first = each(false, true)
  if evicts_first { expect bank.nodes[1].evict(2, "b") == nothing }
  expect bank.nodes[1].give_up(1) == nothing
  expect bank.nodes[1].cached_keys() == locked + ["b"] and bank.nodes[1].access("b") == :no_access
  if not evicts_first { expect bank.nodes[1].evict(2, "b") == nothing }

  expect bank.finish(bank.nodes[2].commit(0, [7])) == [done(2, "b", :evicted)]
  expect bank.nodes[1].cached_keys() == locked and bank.nodes[1].access("b") == :no_access
  for key in locked { bank.finish_eviction(1, key) }
  restart(edit bank, 1)
  expect bank.fetch(2, "b") == 7
}

test "of the evictions behind a given-up hold, only that of the object it asked for waits" {
  var bank = held_by_another()
  expect bank.finish(bank.nodes[1].hold(1, ["a", "b"])).is_empty()
  expect bank.nodes[1].evict(2, "a") == nothing
  expect bank.nodes[1].evict(3, "b") == nothing
  expect bank.nodes[1].read(4, "a") == nothing
  expect bank.nodes[1].give_up(1) == Effects { completed: [done(3, "b", :evicted)] }
  expect bank.nodes[1].cached_keys() == ["a"]

  expect bank.finish(bank.nodes[2].commit(0, [7]))
    == [done(2, "a", :evicted), done(4, "a", :read(7))]
  expect bank.nodes[1].cached_keys() == ["a"] and bank.nodes[1].access("a") == :read_only
}

test "until a late grant comes, a read copy is listed once and can be read, and its eviction waits" {
  var bank = new_bank()
  expect bank.fetch(1, "a") == 100
  bank.handle(bank.nodes[1].hold(1, ["a"]))

  completes_read = Effects { completed: [done(2, "a", :read(100))] }
  reads_first = each(false, true)
  if reads_first { expect bank.nodes[1].read(2, "a") == nothing }
  expect bank.nodes[1].give_up(1) == if reads_first { completes_read } else { nothing }
  expect bank.nodes[1].cached_keys() == ["a"]
  if not reads_first { expect bank.nodes[1].read(2, "a") == completes_read }

  expect bank.nodes[1].evict(3, "a") == nothing
  expect bank.finish(nothing) == [done(3, "a", :evicted)]
  expect bank.nodes[1].cached_keys().is_empty()
}

test "an eviction goes on waiting for a late grant when the read copy is invalidated" {
  var bank = new_bank()
  expect bank.fetch(1, "a") == 100
  bank.handle(bank.nodes[2].hold(0, ["a"]))
  bank.handle(bank.nodes[1].hold(1, ["a"]))
  expect bank.nodes[1].give_up(1) == nothing
  expect bank.finish(bank.nodes[1].evict(2, "a")) == [done(0, "a", :held(100))]
  expect bank.nodes[1].cached_keys() == ["a"] and bank.nodes[1].access("a") == :no_access

  expect bank.finish(bank.nodes[2].commit(0, [7])) == [done(2, "a", :evicted)]
  restart(edit bank, 1)
  expect bank.fetch(2, "a") == 7
}

test "a new hold with the same id waits behind the eviction that's waiting for a late grant" {
  var bank = held_by_another()
  expect bank.finish(bank.nodes[1].hold(1, ["a"])).is_empty()
  expect bank.nodes[1].give_up(1) == nothing
  expect bank.nodes[1].evict(2, "a") == nothing
  expect bank.nodes[1].hold(1, ["a", "b"]) == nothing
  expect bank.finish(bank.nodes[2].commit(0, [7]))
    == [done(2, "a", :evicted), done(1, "a", :held(7)), done(1, "b", :held(100))]
}
