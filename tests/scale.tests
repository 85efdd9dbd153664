// Large runs, which would take too long if a call's work grew with the number of nodes, objects or
// waiting operations. They bypass the test cluster, whose checks do grow.

import random
import ./bank { new_bank }
import ./network { done, with_one_home }

const many = 100_000

test "one write invalidates a great many readers" {
  var network = with_one_home(many)
  for id in 0..many { network.handle(network.nodes[id].read(id, key: 0)) }
  network.handle(network.nodes[1].write(many, key: 0, value: 7))
  network.settle()
  expect network.completed.size == many + 1
  expect network.nodes.count(node => node.access(0) != :no_access) == 1
}

test "a node writes and evicts a great many objects" {
  var network = with_one_home(2)
  for key in 0..many {
    network.handle(network.nodes[1].write(2 * key, key, value: key))
    network.handle(network.nodes[1].evict(2 * key + 1, key))
  }

  network.settle()
  expect network.completed.size == 2 * many and network.nodes[1].cached_keys().is_empty()
}

test "a great many operations wait for one object" {
  var network = with_one_home(2)
  for id in 0..many {
    network.handle(network.nodes[1].write(id, key: 0, value: id))
  }

  network.settle()
  expect network.completed.size == many
  expect network.nodes[1].read(many, key: 0).completed[0].outcome == :read(many - 1)
}

fn many_keys() -> List<Text> { List.filled_by(many, number => "key {number}") }

test "one hold has a great many objects" {
  var bank = new_bank()
  keys = many_keys()
  completed = bank.finish(bank.nodes[1].hold(1, keys))
  expect completed.map(completion => completion.key) == keys
  expect completed.all(completion => completion.outcome == :held(100))
  bank.finish(bank.nodes[1].commit(1, List.filled(many, 1)))
  for key in keys { expect bank.fetch(2, key) == 1 }
}

test "a great many holds wait for one object" {
  var bank = new_bank()
  for id in 1..many { bank.handle(bank.nodes[3].hold(id, ["a"])) }
  var completed = bank.finish(bank.nodes[3].hold(many, ["a"]))
  while completed.pop() is some(completion) {
    :held(value) = completion.outcome else panic("not a hold")
    completed.append(bank.finish(bank.nodes[3].commit(completion.id, [value + 1])))
  }

  expect bank.fetch(2, "a") == 100_100
}

test "a large hold waits for an operation on each object, and others then wait for it" {
  var bank = new_bank()
  keys = many_keys().sorted()
  for key in keys { bank.handle(bank.nodes[1].read(0, key)) }
  expect bank.finish(bank.nodes[1].hold(many, keys)).size == 2 * many
  for id, key in keys {
    bank.handle(bank.nodes[1].hold(id, [key]))
    expect bank.finish(bank.nodes[2].read(id, key)).is_empty()
  }

  completed = bank.finish(bank.nodes[1].commit(many, List.filled(many, 1)))
  expect completed.count(completion => completion.outcome == :read(1)) == many
  expect completed.count(completion => completion.outcome == :held(1)) == many
}

test "a great many waiting holds are given up, and then one hold of a great many objects" {
  var bank = new_bank()
  expect bank.finish(bank.nodes[1].hold(0, ["a"])) == [done(0, "a", :held(100))]
  for id in 1..=many { bank.handle(bank.nodes[1].hold(id, ["a"])) }
  for id in 1..=many { bank.handle(bank.nodes[1].give_up(id)) }
  expect bank.finish(bank.nodes[1].commit(0, [7])).is_empty()

  keys = many_keys()
  expect bank.finish(bank.nodes[1].hold(0, keys)).size == many
  expect bank.finish(bank.nodes[1].give_up(0)).is_empty()
  expect bank.fetch(2, "a") == 7
  for key in keys { expect bank.fetch(2, key) == 100 }
}

test "a great many holds are given up from among reads, in any order, and begun again" {
  var bank = new_bank(), rng = random.new(1), ids = List.filled_by(many, id => id)
  bank.finish(bank.nodes[1].hold(many, ["a"]))
  for id in ids {
    bank.handle(bank.nodes[1].hold(id, ["a"]))
    bank.handle(bank.nodes[1].read(id, "a"))
  }

  rng.shuffle(edit ids)
  for id in ids {
    bank.handle(bank.nodes[1].give_up(id))
    bank.handle(bank.nodes[1].hold(id, ["a"]))
  }

  for _, id in reverse ids { bank.handle(bank.nodes[1].give_up(id)) }
  expect bank.finish(bank.nodes[1].commit(many, [7]))
    == List.filled_by(many, id => done(id, "a", :read(7)))
}
