// Messages as a transport sees them: encoded, misrouted, from a stranger or repeated.

import bytes { Bytes }
import codec
import coherence { Effects, Message, NodeId, Order }
import json { Json }
import ./bank { new_bank, nothing }
import ./cluster { Cluster }
import ./network { Network, done }

test "any message reads back from JSON and from bytes" (message: Message<Text, Int>) {
  expect json.try_decode<Message<Text, Int>>(json.encode(message)) == message
  expect bytes.try_decode<Message<Text, Int>>(bytes.encode(message)) == message
}

// A round trip wouldn't notice a change that stops a node from reading an older node's messages.
test "the encodings stay the same" {
  message = Message<Int, Text> { from: 1, to: 2, key: 7, body: :order(:share("a")) }
  expect json.encode(message) == `{"from":1,"to":2,"key":7,"body":{"order":{"share":"a"}}}`
  expect codec.hex(bytes.encode(message)) == "84610ab81579a0dfa2020107c1bb63c1f1554161"
}

data Page { title: Text, lines: List<Text> }
Page is Json, Bytes

fn home_of(key: (Text, Int)) -> NodeId { key.1 }

test "a compound key and an optional record cross the wire" {
  var network = Network<(Text, Int), Page?>.new(2, home_of, none)
  page = Page { title: "Plan", lines: ["one", "two"] }
  key: (Text, Int) = ("plan", 0)
  is_json = each(true, false)

  network.handle(network.nodes[1].write(1, key, page))
  network.handle(network.nodes[0].read(2, key))
  while not network.in_flight.is_empty() {
    sent = network.in_flight[0]
    received = if is_json {
      json.try_decode<Message<(Text, Int), Page?>>(json.encode(sent))
    } else {
      bytes.try_decode<Message<(Text, Int), Page?>>(bytes.encode(sent))
    }

    network.in_flight[0] = received else panic("the message didn't read back")
    network.deliver_at(0)
  }

  expect network.completed.map(completion => completion.outcome) == [:written(none), :read(page)]
}

test "a misrouted message is refused, and can still be delivered" {
  var cluster = Cluster(3)
  write = cluster.write(1, key: 0, value: "new")
  request = copy cluster.in_flight[0]
  expect cluster.nodes[2].receive(request) fails :wrong_node
  expect cluster.nodes[2].receive(Message { ..request, to: 2 }) fails :wrong_home
  cluster.settle()
  expect cluster.outcome(write) is some(:written(_))
}

fn order_about_a(from: NodeId, order: Order<Int>) -> Message<Text, Int> {
  Message { from, to: 1, key: "a", body: :order(order) }
}

test "a node doesn't hand over or drop its copy for anyone but the home" {
  var bank = new_bank()
  bank.finish(bank.nodes[1].write(1, "a", 5))
  expect bank.nodes[1].receive(order_about_a(from: 99, :forward_write(99))) fails :unexpected
  expect bank.nodes[1].access("a") == :read_write
  expect bank.fetch(2, "a") == 5

  expect bank.nodes[1].receive(order_about_a(from: 2, :invalidate)) fails :unexpected
  expect bank.nodes[1].read(2, "a") == Effects { completed: [done(2, "a", :read(5))] }
}

test "a node that's waiting for the home's answer doesn't take it from anyone else" {
  var bank = new_bank()
  bank.handle(bank.nodes[1].read(1, "a"))
  expect bank.nodes[1].receive(order_about_a(from: 2, :grant_read(5))) fails :unexpected
  expect bank.finish(nothing) == [done(1, "a", :read(100))]

  bank.handle(bank.nodes[1].write(2, "a", 6))
  expect bank.nodes[1].receive(order_about_a(from: 2, :upgrade)) fails :unexpected
  expect bank.finish(nothing) == [done(2, "a", :written(100))]

  bank.handle(bank.nodes[1].evict(3, "a"))
  expect bank.nodes[1].receive(order_about_a(from: 2, :evicted)) fails :unexpected
  expect bank.finish(nothing) == [done(3, "a", :evicted)]
  expect bank.fetch(2, "a") == 6
}

test "a stranger's order that's misrouted is refused for that" {
  var bank = new_bank()
  expect bank.nodes[2].receive(order_about_a(from: 99, :invalidate)) fails :wrong_node
}

test "a message about an object that the node knows nothing of is refused" {
  var cluster = Cluster(2)
  body = each(coherence.Body<Text>.order(:grant_write("stray")), :reply(:received))
  expect cluster.nodes[0].receive(Message { from: 1, to: 0, key: 0, body }) fails :unexpected
  expect cluster.nodes[0].cached_keys().is_empty()
}

test "an order or a reply that's repeated at once is refused, and does no harm" {
  var cluster = Cluster(4)
  for reader in [1, 2] { cluster.read(reader, key: 0) }
  for writer in [3, 2, 1] { cluster.write(writer, key: 0, value: "from {writer}") }
  cluster.evict(1, key: 0)
  cluster.read(0, key: 0)
  while not cluster.in_flight.is_empty() {
    message = copy cluster.in_flight[0]
    cluster.deliver_at(0)
    if message.body is not :request(_) {
      expect cluster.nodes[message.to].receive(message) fails :unexpected
    }
  }

  expect cluster.pending.is_empty()
}

test "a second request from a node whose first is still waiting is refused" {
  var cluster = Cluster(3)
  for node in [1, 2] { cluster.read(node, key: 0) }
  request = copy cluster.in_flight[1]
  for node in [1, 2] { cluster.deliver(from: node, to: 0) }
  expect cluster.nodes[0].receive(request) fails :unexpected
  cluster.settle()
  expect cluster.pending.is_empty()
}

test "no message makes a node panic" (received: List<(Bool, coherence.Body<Text>)>) {
  var cluster = Cluster(2)
  _ = cluster.nodes[0].write(1, key: 0, value: "new")
  for (is_from_peer, body) in received {
    from = if is_from_peer { 1 } else { 0 }
    effects = cluster.nodes[0].receive(Message { from, to: 0, key: 0, body }) catch refusal {
      expect refusal == :unexpected
      continue
    }

    expect effects.completed.all(completion => completion.id == 1)
  }
}

test "no message takes a held object away" (received: List<(Bool, coherence.Body<Text>)>) {
  var cluster = Cluster(2)
  id = cluster.hold(0, [0, 1])
  cluster.settle()
  for (is_from_peer, body) in received {
    from = if is_from_peer { 1 } else { 0 }
    effects = cluster.nodes[0].receive(Message { from, to: 0, key: 0, body }) catch refusal {
      expect refusal == :unexpected
      continue
    }

    expect effects.completed.is_empty() and cluster.nodes[0].access(0) == :read_write
  }

  expect cluster.nodes[0].commit(id, ["new", "new"]).completed.is_empty()
}
