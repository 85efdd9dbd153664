// Holds and commits, a step at a time.

import coherence { Effects, HoldRefusal, Message, NodeId }
import ./bank { Bank, new_bank, nothing }
import ./network { done }

test "one call completes a hold, in the order given, and a writer needs no message" {
  var bank = new_bank()
  bank.handle(bank.nodes[1].hold(1, ["b", "a"]))
  while bank.completed.is_empty() { bank.deliver_at(0) }
  expect bank.take_completed() == [done(1, "b", :held(100)), done(1, "a", :held(100))]
  expect bank.finish(nothing).is_empty()
  expect bank.nodes[1].commit(1, [130, 70]) == nothing

  again = bank.nodes[1].hold(2, ["a", "b"])
  expect again == Effects { completed: [done(2, "a", :held(70)), done(2, "b", :held(130))] }
  expect bank.nodes[1].commit(2, [60, 140]) == nothing
  expect bank.fetch(2, "a") == 60
  expect bank.fetch(2, "b") == 140
}

test "other nodes wait for the commit, and are then served in order of arrival" {
  var bank = new_bank()
  expect bank.fetch(2, "a") == 100
  bank.handle(bank.nodes[1].hold(1, ["a"]))
  while bank.completed.is_empty() { bank.deliver_at(0) }
  expect bank.nodes[2].access("a") == :no_access
  expect bank.finish(nothing) == [done(1, "a", :held(100))]

  expect bank.finish(bank.nodes[2].read(2, "a")).is_empty()
  expect bank.finish(bank.nodes[3].write(3, "a", 5)).is_empty()
  expect bank.nodes[1].access("a") == :read_write
  expect bank.fetch(2, "b") == 100
  expect bank.finish(bank.nodes[1].commit(1, [101]))
    == [done(2, "a", :read(101)), done(3, "a", :written(101))]
}

test "a hold keeps its place among the node's own operations" {
  var bank = new_bank()
  bank.handle(bank.nodes[1].write(1, "a", 5))
  bank.handle(bank.nodes[1].hold(2, ["a"]))
  bank.handle(bank.nodes[1].read(3, "a"))
  expect bank.finish(bank.nodes[1].evict(4, "a"))
    == [done(1, "a", :written(100)), done(2, "a", :held(5))]

  bank.handle(bank.nodes[1].commit(2, [6]))
  expect bank.take_completed() == [done(3, "a", :read(6))]
  expect bank.finish(nothing) == [done(4, "a", :evicted)]
  expect bank.fetch(2, "a") == 6
}

test "a request that has reached the holder goes before its next hold, even if it's the home" {
  var bank = new_bank()
  holder = each(1, 0)
  expect bank.finish(bank.nodes[holder].hold(1, ["a"])) == [done(1, "a", :held(100))]
  expect bank.nodes[holder].hold(2, ["a"]) == nothing
  expect bank.finish(bank.nodes[2].write(3, "a", 5)).is_empty()
  expect bank.finish(bank.nodes[holder].commit(1, [101]))
    == [done(3, "a", :written(101)), done(2, "a", :held(5))]
}

test "a commit shares its value with a waiting reader, and completes the holder's own read" {
  var bank = new_bank()
  bank.finish(bank.nodes[1].hold(1, ["a"]))
  expect bank.finish(bank.nodes[1].read(2, "a")).is_empty()
  expect bank.finish(bank.nodes[2].read(3, "a")).is_empty()

  effects = bank.nodes[1].commit(1, [7])
  expect effects == Effects {
    messages: [Message { from: 1, to: 2, key: "a", body: :order(:share(7)) }],
    completed: [done(2, "a", :read(7))],
  }

  expect bank.finish(effects) == [done(2, "a", :read(7)), done(3, "a", :read(7))]
  expect bank.nodes[1].access("a") == :read_only and bank.nodes[2].access("a") == :read_only
}

// Tries every order of the deliveries and the commits that are left, and returns how many there
// are. Each hold has its node's id.
fn cross_transfers(bank: Bank) -> Int {
  var orders = 0
  for position in 0..bank.in_flight.size {
    var next = copy bank
    next.deliver_at(position)
    orders += cross_transfers(next)
  }

  var next = copy bank
  if next.take_completed() is [from, to] {
    (:held(source), :held(target)) = (from.outcome, to.outcome) else panic("not a hold")
    amount = if from.id == 1 { 10 } else { 1 }
    next.handle(next.nodes[from.id].commit(from.id, [source - amount, target + amount]))
    return orders + cross_transfers(next)
  }

  expect bank.completed.is_empty()
  if orders > 0 { return orders }
  expect next.fetch(0, "a") == 91
  expect next.fetch(0, "b") == 109
  1
}

test "two holds that each need the other's object complete in every order of delivery" {
  var bank = new_bank()
  bank.finish(bank.nodes[1].write(0, "a", 100))
  bank.finish(bank.nodes[2].write(0, "b", 100))
  bank.handle(bank.nodes[1].hold(1, ["a", "b"]))
  bank.handle(bank.nodes[2].hold(2, ["b", "a"]))

  // The count only shows that the search wasn't cut short.
  expect cross_transfers(bank) > 900
}

// Sorting alone would deadlock here, with hold 2 locking "b" while it's behind hold 1 on "c".
test "a hold that's behind one of its node's own operations keeps nobody else waiting" {
  var bank = new_bank()
  bank.finish(bank.nodes[1].write(0, "b", 100))
  bank.finish(bank.nodes[2].write(0, "a", 100))
  bank.handle(bank.nodes[1].hold(1, ["a", "c"]))
  bank.handle(bank.nodes[1].hold(2, ["b", "c"]))
  expect bank.finish(bank.nodes[2].hold(3, ["a", "b"]))
    == [done(3, "a", :held(100)), done(3, "b", :held(100))]
  expect bank.finish(bank.nodes[2].commit(3, [1, 2]))
    == [done(1, "a", :held(1)), done(1, "c", :held(100))]
  expect bank.finish(bank.nodes[1].commit(1, [3, 4]))
    == [done(2, "b", :held(2)), done(2, "c", :held(4))]
}

test "each refusal has its own reason, and changes nothing" {
  var bank = new_bank()
  expect bank.nodes[1].hold(7, []) fails :no_keys
  expect bank.nodes[1].hold(7, ["a", "b", "a"]) fails :repeated_key
  bank.handle(bank.nodes[1].hold(7, ["a", "b"]))
  expect bank.nodes[1].commit(7, [1, 2]) fails :not_held
  expect bank.nodes[1].commit(7, [1]) fails :not_held
  expect bank.nodes[1].hold(7, ["c"]) fails :id_in_use
  expect bank.finish(nothing) == [done(7, "a", :held(100)), done(7, "b", :held(100))]

  expect bank.nodes[1].hold(7, ["c"]) fails :id_in_use
  expect bank.nodes[1].commit(8, [1, 2]) fails :not_held
  expect bank.nodes[1].commit(7, [1]) fails :wrong_value_count
  expect bank.nodes[1].commit(7, [1, 2, 3]) fails :wrong_value_count
  expect bank.nodes[2].commit(7, [1, 2]) fails :not_held
  expect bank.nodes[1].commit(7, [1, 2]) == nothing
  expect bank.nodes[1].commit(7, [1, 2]) fails :not_held
  expect bank.finish(bank.nodes[1].hold(7, ["b"])) == [done(7, "b", :held(2))]
  expect bank.fetch(1, "c") == 100
}

test "a hold asks for its least key first, and one with several faults is refused for the first" {
  var bank = new_bank()
  effects = bank.nodes[1].hold(7, ["b", "a"])
  expect effects.messages
    == [Message<Text, Int> { from: 1, to: 0, key: "a", body: :request(:write) }]
  expect bank.nodes[1].hold(7, []) fails :no_keys
  expect bank.nodes[1].hold(7, ["b", "b"]) fails :repeated_key
  expect bank.nodes[1].hold(7, ["b"]) fails :id_in_use
  expect "{HoldRefusal.id_in_use}"
    == "the node has begun a hold with this id, and hasn't committed it"
  expect bank.finish(effects) == [done(7, "b", :held(100)), done(7, "a", :held(100))]
}

test "a read may have the same id as a hold" {
  var bank = new_bank()
  bank.handle(bank.nodes[1].read(1, "a"))
  bank.handle(bank.nodes[1].hold(1, ["a"]))
  expect bank.finish(bank.nodes[1].read(1, "a"))
    == [done(1, "a", :read(100)), done(1, "a", :held(100))]
  expect bank.finish(bank.nodes[1].commit(1, [5])) == [done(1, "a", :read(5))]
}
