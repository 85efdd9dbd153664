// What operations return when an object's last copy goes, whether or not its home may forget it.

import ./network { Network, done, with_one_home }

test "a write still waits for the reader that's left when another has evicted" {
  var network = with_one_home(4)
  for reader in [1, 2] { network.fetch(reader, key: 0) }
  network.finish_eviction(1, key: 0)

  network.handle(network.nodes[3].write(0, key: 0, value: 5))
  network.deliver_at(0)
  expect network.in_flight.map(message => (message.to, message.body)) == [(2, :order(:invalidate))]
  network.deliver_at(0)
  expect network.nodes[2].access(0) == :no_access and network.completed.is_empty()

  network.settle()
  expect network.take_completed() == [done(0, 0, :written(7))]
  expect network.fetch(2, key: 0) == 5
}

test "a written value outlasts its writer's copy, and then a reader's" {
  var network = with_one_home(3)
  network.store(1, key: 0, value: 5)
  network.finish_eviction(1, key: 0)
  expect network.fetch(2, key: 0) == 5
  network.finish_eviction(2, key: 0)
  expect network.fetch(1, key: 0) == 5
}

test "a written value that came home by a recall outlasts both copies" {
  var network = with_one_home(4)

  // A writer that has read first is granted an upgrade, which is another order.
  if each(false, true) { network.fetch(1, key: 0) }
  network.store(1, key: 0, value: 5)
  expect network.fetch(2, key: 0) == 5
  for reader in [1, 2] { network.finish_eviction(reader, key: 0) }
  expect network.fetch(3, key: 0) == 5
}

// Returns how the network ends up after each possible order of delivery.
fn every_ending(take start: Network<Int, Int>) -> List<Network<Int, Int>> {
  var unfinished: List<Network<Int, Int>> = [start], endings = List<Network<Int, Int>>()
  while unfinished.pop() is some(network) {
    for position in 0..network.in_flight.size {
      var next = copy network
      next.deliver_at(position)
      unfinished.push(next)
    }

    if network.in_flight.is_empty() { endings.push(network) }
  }

  endings
}

test "the last reader's eviction and the first write both complete, in every order" {
  var network = with_one_home(3)
  network.fetch(1, key: 0)
  network.handle(network.nodes[1].evict(0, key: 0))
  network.handle(network.nodes[2].write(1, key: 0, value: 5))

  var endings = every_ending(network)
  expect endings.size > 1
  for edit ending in endings {
    outcomes = ending.take_completed().map(completion => completion.outcome)
    expect outcomes is [:evicted, :written(7)] | [:written(7), :evicted]
    expect ending.fetch(1, key: 0) == 5
  }
}

test "a read behind the last reader's eviction sees a write that overtook the home's answer" {
  var network = with_one_home(3)
  network.fetch(1, key: 0)
  network.handle(network.nodes[1].evict(0, key: 0))
  network.deliver_at(0)
  answer = network.in_flight.remove(0)

  expect network.finish(network.nodes[2].write(0, key: 0, value: 5)) == [done(0, 0, :written(7))]
  network.handle(network.nodes[1].read(1, key: 0))
  network.settle()
  expect network.completed.is_empty()

  network.in_flight.push_back(answer)
  network.settle()
  expect network.completed == [done(0, 0, :evicted), done(1, 0, :read(5))]
}
