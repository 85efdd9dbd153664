// Giving up holds, a step at a time. What becomes of their requests is in late_grants.tests.

import coherence { Effects, Message }
import ./bank { new_bank, nothing }
import ./network { done }

test "giving up a completed hold writes nothing, and the node stays the writer" {
  var bank = new_bank()
  bank.finish(bank.nodes[1].write(1, "a", 5))
  expect bank.finish(bank.nodes[1].hold(2, ["a", "b"]))
    == [done(2, "a", :held(5)), done(2, "b", :held(100))]
  expect bank.nodes[1].give_up(2) == nothing
  expect bank.nodes[1].access("a") == :read_write and bank.nodes[1].access("b") == :read_write
  expect bank.fetch(2, "a") == 5
  expect bank.fetch(2, "b") == 100
}

test "a request that has reached the holder goes before its own read, even if it's the home" {
  var bank = new_bank()
  holder = each(1, 0)
  bank.finish(bank.nodes[holder].hold(1, ["a"]))
  expect bank.finish(bank.nodes[holder].read(2, "a")).is_empty()
  expect bank.finish(bank.nodes[2].write(3, "a", 5)).is_empty()
  expect bank.finish(bank.nodes[holder].give_up(1))
    == [done(3, "a", :written(100)), done(2, "a", :read(5))]
}

test "a waiting hold that's given up asks for nothing, and lets a read go on" {
  var bank = new_bank()
  expect bank.finish(bank.nodes[1].hold(1, ["a"])) == [done(1, "a", :held(100))]
  expect bank.finish(bank.nodes[1].hold(2, ["a", "b"])).is_empty()
  expect bank.finish(bank.nodes[1].read(3, "b")).is_empty()
  expect bank.finish(bank.nodes[1].give_up(2)) == [done(3, "b", :read(100))]
  expect bank.nodes[1].access("b") == :read_only
  expect bank.nodes[1].commit(1, [7]) == nothing
  expect bank.fetch(2, "a") == 7
}

test "the call that gives up a waiting hold completes the hold behind it" {
  var bank = new_bank()
  bank.finish(bank.nodes[1].write(0, "b", 5))
  expect bank.finish(bank.nodes[1].hold(1, ["a"])) == [done(1, "a", :held(100))]
  expect bank.finish(bank.nodes[1].hold(2, ["a", "b"])).is_empty()
  expect bank.finish(bank.nodes[1].hold(3, ["b"])).is_empty()
  expect bank.nodes[1].give_up(2) == Effects { completed: [done(3, "b", :held(5))] }
}

test "the call that gives up a hold sends the write-back of the eviction behind it" {
  var bank = new_bank()
  bank.store(1, "a", 5)
  bank.finish(bank.nodes[1].hold(1, ["a"]))
  expect bank.finish(bank.nodes[1].evict(2, "a")).is_empty()

  effects = bank.nodes[1].give_up(1)
  expect effects
    == Effects { messages: [Message { from: 1, to: 0, key: "a", body: :request(:write_back(5)) }] }
  expect bank.nodes[1].cached_keys().is_empty()
  expect bank.finish(effects) == [done(2, "a", :evicted)]
  expect bank.fetch(2, "a") == 5
  expect bank.nodes[1].cached_keys().is_empty()
}

test "only a node's own hold can be given up, and only until it has ended" {
  var bank = new_bank()
  expect bank.finish(bank.nodes[1].hold(7, ["a"])) == [done(7, "a", :held(100))]
  expect bank.nodes[1].read(8, "a") == nothing
  expect bank.nodes[1].give_up(8) fails :no_such_hold
  expect bank.nodes[1].give_up(9) fails :no_such_hold
  expect bank.nodes[2].give_up(7) fails :no_such_hold
  expect bank.nodes[1].give_up(7) == Effects { completed: [done(8, "a", :read(100))] }
  expect bank.nodes[1].give_up(7) fails :no_such_hold
  expect bank.nodes[1].commit(7, [1]) fails :not_held

  expect bank.finish(bank.nodes[1].hold(7, ["b"])) == [done(7, "b", :held(100))]
  expect bank.nodes[1].commit(7, [1]) == nothing
  expect bank.nodes[1].give_up(7) fails :no_such_hold
  expect bank.fetch(2, "b") == 1
}

test "a read with the same id as a hold isn't given up with it" {
  var bank = new_bank()
  bank.handle(bank.nodes[1].read(1, "a"))
  bank.handle(bank.nodes[1].hold(1, ["a"]))
  bank.handle(bank.nodes[1].read(1, "a"))
  expect bank.finish(bank.nodes[1].give_up(1))
    == [done(1, "a", :read(100)), done(1, "a", :read(100))]
}
