// Why holds never deadlock. With no message on its way, a node can only be waiting for an object
// that a hold has locked. Unless that hold has completed, it's waiting for a greater key, and so on
// forever.

part of proved

// Whether there's a Cluster with the same nodes and messages that watches this object. That's true
// of any object after any run, since the same calls can be made on a Cluster that watches it. No
// proof shows that, so `holds_never_deadlock` has to require it.
spec fn Cluster.could_watch(self, key: Int) -> Bool {
  any twin: Cluster {
    twin.watched == key and identical(twin.nodes, @nodes) and identical(twin.in_flight, @in_flight)
  }
}

spec fn is_awaited(nodes: [Node<Int, Int>], key: Int) -> Bool {
  any node in nodes { node.line_of(key).wait is not none }
}

spec fn is_locked(nodes: [Node<Int, Int>], key: Int) -> Bool {
  any node in nodes { node.line_of(key).lock != :open }
}

proof fn only_a_lock_is_awaited(cluster: Cluster) {
  claim if cluster.in_flight.is_empty() and is_awaited(cluster.nodes, cluster.watched) {
    is_locked(cluster.nodes, cluster.watched)
  }

  if cluster.nodes.find_where(node => node.line_of(cluster.watched).wait is not none)
      is some(waiter) {
    if not cluster.mirror.has_deferred_recall() {
      prove cluster.mirror.is_waiting(waiter)
      world.waiter_awaits_a_message(cluster.mirror, waiter)
      prove not cluster.in_flight.is_empty()
    } else {
      prove is_locked(cluster.nodes, cluster.watched)
    }
  }
}

proof fn nothing_is_locked(nodes: [Node<Int, Int>], key: Int) {
  require every node in nodes { coherence.has_no_completed_hold(node) }
  require every other: Int { is_locked(nodes, other) or not is_awaited(nodes, other) }
  decreases Int.max_value() - key
  claim not is_locked(nodes, key)

  if nodes.find_where(node => node.line_of(key).lock != :open) is some(holder) {
    coherence.lock_waits_for_a_greater_key(nodes[holder], key)
    if coherence.wanted_after(nodes[holder], key) is some(next) { nothing_is_locked(nodes, next) }
  }
}
