// Random operations and delivery orders. The cluster checks each call against its model.

import coherence { Message, NodeId }
import random
import ./cluster { Action, Cluster }

fn random_action(edit rng: random.Rng, serial: Int) -> Action {
  match rng.below(3) {
    0 => :read
    1 => :write("value {serial}")
    else => :evict
  }
}

fn random_keys(edit rng: random.Rng, keys: Int) -> List<Int> {
  var chosen = List.filled_by(keys, key => key)
  rng.shuffle(edit chosen)
  chosen.truncate(1 + rng.below(min(keys, 3)))
  chosen
}

// Delivers a message or commits a completed hold. Returns false if there's neither.
fn step_at_random(edit cluster: Cluster, edit rng: random.Rng) -> ignorable Bool {
  choices = cluster.held.size + cluster.in_flight.size
  if choices == 0 { return false }
  choice = rng.below(choices)
  if cluster.held.get(choice) is some(id) {
    cluster.commit(id, cluster.holds[id].keys.map(key => "value {key} of hold {id}"))
  } else {
    cluster.deliver_at(choice - cluster.held.size)
  }

  true
}

// What a random run draws from. Each percentage is of the turns that those above it have left, and
// the rest begin a read, a write or an eviction.
data Mix {
  // Only this many nodes, counting from node 0, begin operations or give up holds.
  nodes: Size,
  keys: Size,
  // With many steps a run is quiet, and with few the operations pile up.
  percent_steps: Int,
  percent_giving_up: Int = 0,
  percent_holds: Int = 0,
}

fn act_at_random(edit cluster: Cluster, edit rng: random.Rng, mix: Mix) {
  if rng.below(100) < mix.percent_steps and step_at_random(edit cluster, edit rng) { return }

  holds = cluster.holds.keys().filter(id => cluster.holds[id].node < mix.nodes)
  if rng.below(100) < mix.percent_giving_up and rng.choice(holds) is some(id) {
    node = cluster.holds[id].node
    cluster.give_up(id)
    if rng.below(3) == 0 { cluster.hold_as(id, node, random_keys(edit rng, mix.keys)) }
  } else if rng.below(100) < mix.percent_holds {
    cluster.hold(rng.below(mix.nodes), random_keys(edit rng, mix.keys))
  } else {
    action = random_action(edit rng, cluster.next_id)
    cluster.begin(rng.below(mix.nodes), rng.below(mix.keys), action)
  }
}

// Lets every operation complete, and has one node read all the values back.
fn finish_run(edit cluster: Cluster, edit rng: random.Rng, reader: NodeId) {
  while step_at_random(edit cluster, edit rng) {}
  expect cluster.pending.is_empty() and cluster.ungranted.is_empty()

  var with_copies = copy cluster
  for key, value in cluster.latest { expect with_copies.fetch(reader, key) == value }

  // With every copy evicted, the homes must have the latest values.
  for node in 0..cluster.nodes.size {
    for key in cluster.nodes[node].cached_keys() { cluster.evict(node, key) }
  }

  cluster.settle()
  expect cluster.nodes.all(node => node.cached_keys().is_empty())
  for key, value in copy cluster.latest { expect cluster.fetch(reader, key) == value }
}

fn run_at_random(edit rng: random.Rng, turns: Size, mix: Mix) -> ignorable Cluster {
  var cluster = Cluster(mix.nodes)
  for _ in 0..turns { act_at_random(edit cluster, edit rng, mix) }
  finish_run(edit cluster, edit rng, reader: 0)
  cluster
}

test "the rules hold for any mix of operations, in any order of delivery" (seed: u64) {
  var rng = random.new(seed)
  mix = Mix { nodes: 1 + rng.below(7), keys: 1 + rng.below(4), percent_steps: 95 - rng.below(50) }
  cluster = run_at_random(edit rng, turns: 600, mix)
  expect cluster.completed.size == cluster.next_id
}

test "the rules hold with holds mixed in, in any order of deliveries and commits" (seed: u64) {
  var rng = random.new(seed)
  mix = Mix {
    nodes: 1 + rng.below(5),
    keys: 1 + rng.below(6),
    percent_steps: 95 - rng.below(30),
    percent_holds: [10, 50, 100][rng.below(3)],
  }

  run_at_random(edit rng, turns: 300, mix)
}

test "the rules hold when holds are given up at any time, and their ids used again" (seed: u64) {
  var rng = random.new(seed)
  mix = Mix {
    nodes: 1 + rng.below(4),
    keys: 1 + rng.below(4),
    percent_steps: 90 - rng.below(50),
    percent_giving_up: 40,
    percent_holds: [40, 100][rng.below(2)],
  }

  run_at_random(edit rng, turns: 300, mix)
}

test "a node that's nobody's home can stop by README.md's steps, while others go on" (seed: u64) {
  var rng = random.new(seed)

  // Each of the other nodes is the home of one object.
  last = 1 + rng.below(3)
  mix = Mix {
    nodes: last + 1,
    keys: last,
    percent_steps: 60 + rng.below(16),
    percent_giving_up: 50,
    percent_holds: 50,
  }

  var cluster = Cluster(mix.nodes)
  for _ in 0..5 {
    for _ in 0..rng.below(60) { act_at_random(edit cluster, edit rng, mix) }
    for id in cluster.holds.keys() {
      if cluster.holds[id].node == last { cluster.give_up(id) }
    }

    wait_for_last(edit cluster, edit rng, mix)
    for key in cluster.nodes[last].cached_keys() { cluster.evict(last, key) }
    wait_for_last(edit cluster, edit rng, mix)
    cluster.restart(last)
  }

  finish_run(edit cluster, edit rng, reader: last)
}

// Keeps the other nodes busy until the last one's operations have completed.
fn wait_for_last(edit cluster: Cluster, edit rng: random.Rng, mix: Mix) {
  last = cluster.nodes.size - 1
  while cluster.pending.any(operation => operation.node == last) {
    act_at_random(edit cluster, edit rng, Mix { ..mix, nodes: last })
  }
}

test "a hold of several objects isn't starved by nodes that keep holding each one" (seed: u64) {
  var rng = random.new(seed), cluster = Cluster(4)
  for key in 0..3 { cluster.store(key, key, "busy") }
  wide = cluster.hold(3, [2, 0, 1])
  for _ in 0..1000 {
    for key in 0..3 {
      while cluster.holds.count((_, hold) => hold.node == key) < 2 { cluster.hold(key, [key]) }
    }

    step_at_random(edit cluster, edit rng)
    if cluster.held.has(wide) { break }
  }

  expect cluster.held.has(wide)
}

test "a writer isn't starved by readers that keep coming back" {
  var cluster = Cluster(5)
  for reader in 1..4 { cluster.fetch(reader, key: 0) }
  write = cluster.write(4, key: 0, value: "new")

  // A request, three invalidations and their acknowledgments, and a grant make eight messages. Each
  // reader has time to ask again too.
  for _ in 0..11 {
    cluster.deliver_at(0)
    for reader in 1..4 { cluster.read(reader, key: 0) }
  }

  expect cluster.outcome(write) is some(:written(_))
}

fn is_answer(message: Message<Int, Text>) -> Bool {
  message.body is :order(:grant_read(_) | :share(_) | :grant_write(_) | :upgrade | :evicted)
}

test "once a request has reached the home, no other node is answered twice before it" (seed: u64) {
  var rng = random.new(seed)
  size = 2 + rng.below(5)
  var cluster = Cluster(size)

  // For each request that the home has, the nodes that have been answered since it arrived.
  var answered_since = Map<NodeId, Set<NodeId>>()
  for serial in 0..400 {
    // Each node asks again as soon as it can.
    for node in 0..size {
      while not cluster.pending.any(operation => operation.node == node) {
        cluster.begin(node, 0, random_action(edit rng, serial))
      }
    }

    position = rng.below(cluster.in_flight.size)
    delivered = copy cluster.in_flight[position]
    if delivered.body is :request(_) { answered_since[delivered.from] = Set() }

    first_new = cluster.in_flight.size - 1
    cluster.deliver_at(position)
    for answer in cluster.in_flight[first_new..].filter(is_answer) {
      expect answered_since.swap_remove(answer.to) is not none
      for waiter in answered_since.keys() { expect answered_since[waiter].add(answer.to) }
    }
  }
}
