// Giving up holds, a step at a time.

import coherence { Effects, Outcome }
import ./bank { Bank, new_bank, nothing }
import ./network { done }

test "giving up a completed hold writes nothing, and the node stays the writer" {
  var bank = new_bank()
  bank.finish(bank.nodes[1].write(1, "a", 5))
  expect bank.finish(bank.nodes[1].hold(2, ["a", "b"]))
    == [done(2, "a", :held(5)), done(2, "b", :held(100))]
  expect bank.nodes[1].give_up(2) == nothing
  expect bank.nodes[1].access("a") == :read_write and bank.nodes[1].access("b") == :read_write
  expect bank.fetch(2, "a") == 5
  expect bank.fetch(2, "b") == 100
}

test "a request that has reached the holder goes before its own read, even if it's the home" {
  var bank = new_bank()
  holder = each(1, 0)
  bank.finish(bank.nodes[holder].hold(1, ["a"]))
  expect bank.finish(bank.nodes[holder].read(2, "a")).is_empty()
  expect bank.finish(bank.nodes[2].write(3, "a", 5)).is_empty()
  expect bank.finish(bank.nodes[holder].give_up(1))
    == [done(3, "a", :written(100)), done(2, "a", :read(5))]
}

test "a waiting hold that's given up asks for nothing, and lets a read go on" {
  var bank = new_bank()
  expect bank.finish(bank.nodes[1].hold(1, ["a"])) == [done(1, "a", :held(100))]
  expect bank.finish(bank.nodes[1].hold(2, ["a", "b"])).is_empty()
  expect bank.finish(bank.nodes[1].read(3, "b")).is_empty()
  expect bank.finish(bank.nodes[1].give_up(2)) == [done(3, "b", :read(100))]
  expect bank.nodes[1].access("b") == :read_only
  expect bank.nodes[1].commit(1, [7]) == nothing
  expect bank.fetch(2, "a") == 7
}

test "the call that gives up a waiting hold completes the hold behind it" {
  var bank = new_bank()
  bank.finish(bank.nodes[1].write(0, "b", 5))
  expect bank.finish(bank.nodes[1].hold(1, ["a"])) == [done(1, "a", :held(100))]
  expect bank.finish(bank.nodes[1].hold(2, ["a", "b"])).is_empty()
  expect bank.finish(bank.nodes[1].hold(3, ["b"])).is_empty()
  expect bank.nodes[1].give_up(2) == Effects { completed: [done(3, "b", :held(5))] }
}

test "only a node's own hold can be given up, and only until it has ended" {
  var bank = new_bank()
  expect bank.finish(bank.nodes[1].hold(7, ["a"])) == [done(7, "a", :held(100))]
  expect bank.nodes[1].read(8, "a") == nothing
  expect bank.nodes[1].give_up(8) fails :no_such_hold
  expect bank.nodes[1].give_up(9) fails :no_such_hold
  expect bank.nodes[2].give_up(7) fails :no_such_hold
  expect bank.nodes[1].give_up(7) == Effects { completed: [done(8, "a", :read(100))] }
  expect bank.nodes[1].give_up(7) fails :no_such_hold
  expect bank.nodes[1].commit(7, [1]) fails :not_held

  expect bank.finish(bank.nodes[1].hold(7, ["b"])) == [done(7, "b", :held(100))]
  expect bank.nodes[1].commit(7, [1]) == nothing
  expect bank.nodes[1].give_up(7) fails :no_such_hold
  expect bank.fetch(2, "b") == 1
}

test "a read with the same id as a hold isn't given up with it" {
  var bank = new_bank()
  bank.handle(bank.nodes[1].read(1, "a"))
  bank.handle(bank.nodes[1].hold(1, ["a"]))
  bank.handle(bank.nodes[1].read(1, "a"))
  expect bank.finish(bank.nodes[1].give_up(1))
    == [done(1, "a", :read(100)), done(1, "a", :read(100))]
}

// Node 2's hold 0 has "b". Node 1's hold 1 has locked "a", and has asked for "b".
fn stuck_transfer() -> Bank {
  var bank = new_bank()
  bank.finish(bank.nodes[2].hold(0, ["b"]))
  expect bank.finish(bank.nodes[1].hold(1, ["a", "b", "c"])).is_empty()
  bank
}

test "a half-gathered hold lets go at once, and its last request is granted later" {
  var bank = stuck_transfer()
  expect bank.finish(bank.nodes[3].read(2, "a")).is_empty()
  expect bank.finish(bank.nodes[1].give_up(1)) == [done(2, "a", :read(100))]
  expect bank.finish(bank.nodes[2].commit(0, [7])).is_empty()
  expect ["a", "b", "c"].map(key => bank.nodes[1].access(key))
    == [:read_only, :read_write, :no_access]
  expect bank.fetch(3, "b") == 7
}

test "a late grant completes nothing for a new hold of other keys with the same id" {
  var bank = stuck_transfer()
  expect bank.nodes[1].give_up(1) == nothing
  expect bank.finish(bank.nodes[1].hold(1, ["d"])) == [done(1, "d", :held(100))]
  expect bank.finish(bank.nodes[2].commit(0, [7])).is_empty()
  expect bank.fetch(3, "b") == 7
}

test "an operation that needs the object uses the late grant, and doesn't ask again" {
  var bank = stuck_transfer()
  expect bank.nodes[1].give_up(1) == nothing
  outcome = each(Outcome<Int>.read(7), Outcome<Int>.written(7), Outcome<Int>.held(7))
  begun = match outcome {
    :read(_) => bank.nodes[1].read(1, "b")
    :written(_) => bank.nodes[1].write(1, "b", 8)
    else => bank.nodes[1].hold(1, ["b"])
  }

  expect begun == nothing
  expect bank.finish(bank.nodes[2].commit(0, [7])) == [done(1, "b", outcome)]
}

test "an eviction waits for a late grant, though the node has no copy" {
  var bank = stuck_transfer()
  expect bank.nodes[1].evict(2, "b") == nothing
  expect bank.nodes[1].give_up(1) == nothing
  expect bank.finish(bank.nodes[2].commit(0, [7])) == [done(2, "b", :evicted)]
  expect bank.nodes[1].access("b") == :no_access
}

test "until a late grant comes, a read copy can be read, and its eviction waits" {
  var bank = new_bank()
  expect bank.fetch(1, "a") == 100
  bank.handle(bank.nodes[1].hold(1, ["a"]))
  expect bank.nodes[1].read(2, "a") == nothing
  expect bank.nodes[1].give_up(1) == Effects { completed: [done(2, "a", :read(100))] }
  expect bank.nodes[1].evict(3, "a") == nothing
  expect bank.finish(nothing) == [done(3, "a", :evicted)]
  expect bank.nodes[1].cached_keys().is_empty()
}

// If the grant locked "b" for hold 2, that and hold 3 would each wait for the other.
test "a late grant doesn't let a new hold lock its keys out of order" {
  var bank = stuck_transfer()
  expect bank.nodes[1].give_up(1) == nothing
  expect bank.finish(bank.nodes[3].hold(3, ["a", "b"])).is_empty()
  expect bank.finish(bank.nodes[1].hold(2, ["a", "b"])).is_empty()
  expect bank.finish(bank.nodes[2].commit(0, [7]))
    == [done(3, "a", :held(100)), done(3, "b", :held(7))]
  expect bank.finish(bank.nodes[3].give_up(3)) == [done(2, "a", :held(100)), done(2, "b", :held(7))]
}
