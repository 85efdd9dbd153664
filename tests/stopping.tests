// Evicting objects so that a node can stop, when it has given up a hold of them.

import coherence { Effects }
import ./bank { Bank, new_bank, nothing, restart }
import ./network { done }

// Node 2's hold 0 has "a".
fn held_by_another() -> Bank {
  var bank = new_bank()
  bank.finish(bank.nodes[2].hold(0, ["a"]))
  bank
}

test "a node that evicts what it lists can be replaced, and no committed value is lost" {
  var bank = held_by_another()
  expect bank.finish(bank.nodes[1].hold(1, ["a"])).is_empty()
  expect bank.nodes[1].give_up(1) == nothing
  expect bank.nodes[1].cached_keys() == ["a"] and bank.nodes[1].access("a") == :no_access
  expect bank.nodes[1].evict(2, "a") == nothing

  expect bank.finish(bank.nodes[2].commit(0, [7])) == [done(2, "a", :evicted)]
  expect bank.nodes[1].cached_keys().is_empty() and bank.nodes[1].access("a") == :no_access
  restart(edit bank, 1)
  expect bank.fetch(2, "a") == 7
}

test "of the evictions behind a given-up hold, only that of the object it asked for waits" {
  var bank = held_by_another()
  expect bank.finish(bank.nodes[1].hold(1, ["a", "b"])).is_empty()
  expect bank.nodes[1].evict(2, "a") == nothing
  expect bank.nodes[1].evict(3, "b") == nothing
  expect bank.nodes[1].read(4, "a") == nothing
  expect bank.nodes[1].give_up(1) == Effects { completed: [done(3, "b", :evicted)] }
  expect bank.nodes[1].cached_keys() == ["a"]

  expect bank.finish(bank.nodes[2].commit(0, [7]))
    == [done(2, "a", :evicted), done(4, "a", :read(7))]
  expect bank.nodes[1].cached_keys() == ["a"] and bank.nodes[1].access("a") == :read_only
}

test "a read copy with a late grant to come is listed once, and can be read" {
  var bank = new_bank()
  expect bank.fetch(1, "a") == 100
  bank.handle(bank.nodes[1].hold(1, ["a"]))
  expect bank.nodes[1].give_up(1) == nothing
  expect bank.nodes[1].cached_keys() == ["a"]
  expect bank.nodes[1].read(2, "a") == Effects { completed: [done(2, "a", :read(100))] }
  expect bank.nodes[1].evict(3, "a") == nothing

  expect bank.finish(nothing) == [done(3, "a", :evicted)]
  expect bank.nodes[1].cached_keys().is_empty()
}

test "an eviction goes on waiting for a late grant when the read copy is invalidated" {
  var bank = new_bank()
  expect bank.fetch(1, "a") == 100
  bank.handle(bank.nodes[2].hold(0, ["a"]))
  bank.handle(bank.nodes[1].hold(1, ["a"]))
  expect bank.nodes[1].give_up(1) == nothing
  expect bank.finish(bank.nodes[1].evict(2, "a")) == [done(0, "a", :held(100))]
  expect bank.nodes[1].cached_keys() == ["a"] and bank.nodes[1].access("a") == :no_access

  expect bank.finish(bank.nodes[2].commit(0, [7])) == [done(2, "a", :evicted)]
  restart(edit bank, 1)
  expect bank.fetch(2, "a") == 7
}

test "a node that has never used a held object evicts it at once" {
  var bank = held_by_another()
  expect bank.nodes[1].evict(1, "a") == Effects { completed: [done(1, "a", :evicted)] }
}

test "a new hold with the same id waits behind the eviction that's waiting for a late grant" {
  var bank = held_by_another()
  expect bank.finish(bank.nodes[1].hold(1, ["a"])).is_empty()
  expect bank.nodes[1].give_up(1) == nothing
  expect bank.nodes[1].evict(2, "a") == nothing
  expect bank.nodes[1].hold(1, ["a", "b"]) == nothing
  expect bank.finish(bank.nodes[2].commit(0, [7]))
    == [done(2, "a", :evicted), done(1, "a", :held(7)), done(1, "b", :held(100))]
}
