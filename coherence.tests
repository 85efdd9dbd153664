fn only_home(_key: Int) -> NodeId { 0 }

fn Node.settle(edit self, take effects: Effects<K, V>) {
  var in_flight = effects.messages
  while in_flight.pop() is some(message) { in_flight.extend(@receive(message).messages) }
}

test "a node keeps nothing of a copy that it has evicted" {
  var node = Node<Int, Int>.new(0, only_home, 0)
  node.settle(node.write(1, key: 7, value: 42))
  expect node.lines.size == 1
  node.settle(node.evict(2, key: 7))
  node.settle(node.evict(3, key: 8))
  expect node.lines.is_empty()
}
