// Orders that don't come from the object's home.

import coherence { Effects, Message, NodeId, Order }
import ./bank { new_bank }
import ./network { done }

fn order_about_a(from: NodeId, order: Order<Int>) -> Message<Text, Int> {
  Message { from, to: 1, key: "a", body: :order(order) }
}

test "a node doesn't hand over or drop its copy for anyone but the home" {
  var bank = new_bank()
  bank.finish(bank.nodes[1].write(1, "a", 5))
  expect bank.nodes[1].receive(order_about_a(from: 99, :forward_write(99))) fails :unexpected
  expect bank.nodes[1].access("a") == :read_write
  expect bank.fetch(2, "a") == 5

  expect bank.nodes[1].receive(order_about_a(from: 2, :invalidate)) fails :unexpected
  expect bank.nodes[1].read(2, "a") == Effects { completed: [done(2, "a", :read(5))] }
}

test "a stranger's order that's misrouted is refused for that" {
  var bank = new_bank()
  expect bank.nodes[2].receive(order_about_a(from: 99, :invalidate)) fails :wrong_node
}
