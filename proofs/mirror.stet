// How a World keeps step with a Cluster, so that what's proved of the one is true of the other.

part of proved

spec fn mirrors_nodes(mirror: World, nodes: [Node<Int, Int>], key: Int, home: NodeId) -> Bool {
  0 <= home < nodes.size
    and nodes.size == mirror.peers.size
    and identical(nodes[home].entry_of(key), mirror.home)
    and nodes[home].initial_value() == mirror.initial
    and every id, node in nodes {
      node.id == id
        and node.is_settled()
        and node.home(key) == home
        and identical(node.line_of(key), mirror.peers[id].line)
    }
}

spec fn mirrors_messages(
  mirror: World,
  in_flight: [Message<Int, Int>],
  key: Int,
  home: NodeId,
) -> Bool {
  (every parcel: Parcel { copies_in(in_flight, key, parcel) == mirror.copies(parcel) })
    and every message in in_flight { message.key != key or fits_home(message, home) }
}

// Whether the mirror has changed just as the node did in its turn.
spec fn has_mirrored(
  before: World,
  after: World,
  turn: Turn<Int, Int>,
  node: NodeId,
  home: NodeId,
) -> Bool {
  after.peers.size == before.peers.size
    and after.initial == before.initial
    and identical(after.home, if node == home { turn.entry } else { before.home })
    and every id, peer in after.peers {
      identical(peer.line, if id == node { turn.line } else { before.peers[id].line })
    }
}

spec fn mirrors_node(mirror: World, node: Node<Int, Int>, key: Int, home: NodeId) -> Bool {
  0 <= node.id < mirror.peers.size
    and node.is_settled()
    and node.home(key) == home
    and identical(node.line_of(key), mirror.peers[node.id].line)
    and (node.id != home or identical(node.entry_of(key), mirror.home))
    and (node.id != home or node.initial_value() == mirror.initial)
}

fn mirror_operation(
  edit mirror: World,
  real: ProofOnly<Node<Int, Int>>,
  node: Size,
  home: NodeId,
  key: Int,
  operation: Operation<Int>,
) {
  proved require real.id == node and mirrors_node(mirror, real, key, home)
  claim terminates
  claim never panics
  claim mirror.budget() <= (old mirror).budget() + world.messages_per_operation
  claim mirror.sets_nobody_back(old mirror)
  claim mirror.has_begun_write
    == ((old mirror).has_begun_write or operation.action is :write(_) | :hold)

  spec turn = real.turn_for_operation(key, operation)
  claim has_mirrored(old mirror, mirror, turn, node, home)
  claim every parcel: Parcel {
    mirror.copies(parcel) == (old mirror).copies(parcel) + copies_in(turn.messages, key, parcel)
  }

  claim (old mirror).model(node).begin(operation).complete(turn.completed) == mirror.model(node)
  claim count_writes(turn.completed) == 0 or mirror.has_only_copy(node)

  mirror.submit(node, operation)
  prove identical(mirror.peers[node].line, coherence.submitted(real.line_of(key), operation))
  prove every parcel: Parcel { mirror.copies(parcel) == (old mirror).copies(parcel) }
  prove mirror.model(node) == (old mirror).model(node).begin(operation)
  run_node(edit mirror, node, home, key)
}

fn mirror_ending(
  edit mirror: World,
  real: ProofOnly<Node<Int, Int>>,
  node: Size,
  home: NodeId,
  key: Int,
  id: OperationId,
  committed: Int?,
) {
  proved require real.id == node and mirrors_node(mirror, real, key, home)
  proved require real.line_of(key).has_distinct_holds()
  proved require committed is none or real.line_of(key).is_held_by(id)
  claim terminates
  claim never panics
  claim mirror.budget() <= (old mirror).budget()
  claim mirror.sets_nobody_back(old mirror)
  claim mirror.has_begun_write == (old mirror).has_begun_write
  claim if real.line_of(key).current_hold() == id and real.line_of(key).lock != :open {
    not mirror.has_deferred_recall()
  }

  spec turn = real.turn_for_leaving(key, id, committed)
  claim every sent in turn.messages { fits_home(sent, home) }
  claim has_mirrored(old mirror, mirror, turn, node, home)
  claim every parcel: Parcel {
    mirror.copies(parcel) == (old mirror).copies(parcel) + copies_in(turn.messages, key, parcel)
  }

  claim (old mirror).model(node).end_hold(id, committed)?.complete(turn.completed)
    == mirror.model(node)
  claim count_writes(turn.completed) == 0 or mirror.has_only_copy(node)

  mirror.end_hold(node, id, committed)
  spec (next, response) = coherence.hold_ended(real.line_of(key), id, committed)
  prove identical(mirror.peers[node].line, next) and identical(mirror.home, (old mirror).home)
  prove mirror.peers.size == (old mirror).peers.size and every other, peer in mirror.peers {
    other == node or identical(peer.line, (old mirror).peers[other].line)
  }

  prove every parcel: Parcel {
    mirror.copies(parcel)
      == (old mirror).copies(parcel) + copies_in(real.messages_for(key, response), key, parcel)
  }

  prove (old mirror).model(node).end_hold(id, committed) == mirror.model(node)
  spec ended = mirror
  prove identical(turn, real.line_turn(key, next, real.messages_for(key, response)))
  run_node(edit mirror, node, home, key)
  proof world.no_setback_in_two_steps(old mirror, ended, mirror)
}

// Whether the message is on its way to this node in the mirror too.
spec fn can_deliver(
  mirror: World,
  real: Node<Int, Int>,
  home: NodeId,
  message: Message<Int, Int>,
) -> Bool {
  real.id == message.to
    and mirrors_node(mirror, real, message.key, home)
    and mirror.copies(parcel_of(message)) > 0
    and fits_home(message, home)
}

spec fn has_delivered(
  before: World,
  after: World,
  turn: Turn<Int, Int>,
  home: NodeId,
  message: Message<Int, Int>,
) -> Bool {
  node = message.to
  delivered = parcel_of(message)
  has_sent = every parcel: Parcel {
    after.copies(parcel) + Int(parcel == delivered)
      == before.copies(parcel) + copies_in(turn.messages, message.key, parcel)
  }

  0 <= node < before.peers.size
    and has_mirrored(before, after, turn, node, home)
    and has_sent
    and after.has_begun_write == before.has_begun_write
    and before.model(node).complete(turn.completed) == after.model(node)
    and (count_writes(turn.completed) == 0 or after.has_only_copy(node))
    and after.budget() < before.budget()
    and every waiter: NodeId {
      if before.is_waiting(waiter) {
        (waiter == node and has_used_answer(before.peers[node].line, turn.line, turn.completed))
          or after.has_helped(waiter, before, delivered)
      }
    }
}

fn mirror_delivery(
  edit mirror: World,
  real: ProofOnly<Node<Int, Int>>,
  home: NodeId,
  message: Message<Int, Int>,
) fails Refusal {
  proved require can_deliver(mirror, real, home, message)
  claim terminates
  claim never panics
  claim succeeds and real.turn_for_message(message) succeeds
  claim has_delivered(old mirror, mirror, real.turn_for_message(message), home, message)
  claim every sent in real.turn_for_message(message).messages { fits_home(sent, home) }

  if message.body is :order(_) {
    mirror_at_node(edit mirror, real, home, message)
  } else {
    mirror_at_home(edit mirror, real, home, message)
  }
}

fn mirror_at_home(
  edit mirror: World,
  real: ProofOnly<Node<Int, Int>>,
  home: NodeId,
  message: Message<Int, Int>,
) fails Refusal {
  proved require can_deliver(mirror, real, home, message) and message.body is not :order(_)
  claim never panics
  claim succeeds and real.turn_for_message(message) succeeds
  claim has_delivered(old mirror, mirror, real.turn_for_message(message), home, message)

  if message.body is :request(request) {
    mirror.deliver_request(message.from)
    prove identical(mirror.home, coherence.enqueued((old mirror).home, message.from, request))
  } else if message.body is :reply(reply) {
    mirror.deliver_reply(message.from)
    prove identical(mirror.home, coherence.accepted((old mirror).home, message.from, reply))
  }

  spec received = mirror
  run_home(edit mirror, home, message.key)
  proof world.help_is_kept(old mirror, received, mirror, parcel_of(message))
}

fn mirror_at_node(
  edit mirror: World,
  real: ProofOnly<Node<Int, Int>>,
  home: NodeId,
  message: Message<Int, Int>,
) fails Refusal {
  proved require can_deliver(mirror, real, home, message) and message.body is :order(_)
  claim never panics
  claim succeeds and real.turn_for_message(message) succeeds
  claim has_delivered(old mirror, mirror, real.turn_for_message(message), home, message)

  :order(order) = message.body else return
  mirror.deliver_order(message.to)
  spec (next, response) = coherence.obeyed(real.line_of(message.key), order)
  prove identical(mirror.peers[message.to].line, next) and identical(mirror.home, (old mirror).home)
  prove mirror.peers.size == (old mirror).peers.size and every id, peer in mirror.peers {
    id == message.to or identical(peer.line, (old mirror).peers[id].line)
  }

  prove every parcel: Parcel {
    mirror.copies(parcel) + Int(parcel == parcel_of(message))
      == (old mirror).copies(parcel)
        + copies_in(real.messages_for(message.key, response), message.key, parcel)
  }

  spec received = mirror
  spec turn = real.line_turn(message.key, next, real.messages_for(message.key, response))
  prove identical(real.turn_for_message(message), turn)
  run_node(edit mirror, message.to, home, message.key)
  prove has_mirrored(old mirror, mirror, turn, message.to, home)
  spec was = (old mirror).peers[message.to]
  prove was.order == order
  prove if was.is_answered() and was.line.is_abandoned { not turn.line.is_abandoned }
  prove if was.is_answered() and not was.line.is_abandoned {
    turn.completed.size > 0 or turn.line.lock != :open
  }

  prove every waiter: NodeId {
    if (old mirror).is_waiting(waiter) and not (waiter == message.to and was.is_answered()) {
      received.has_helped(waiter, old mirror, parcel_of(message))
    }
  }

  proof world.help_is_kept(old mirror, received, mirror, parcel_of(message))
}

// An object's share of a call's effects is that of its turn, and then that of a hold's steps.
proof fn effects_add_up(
  real: Node<Int, Int>,
  key: Int,
  turn: Turn<Int, Int>,
  start: Model,
  effects: Effects<Int, Int>,
) {
  require real.has_continued(turn, key, effects)
  require every sent in turn.messages { fits_home(sent, real.home(key)) }

  spec asked = coherence.hold_messages(turn.line, real.line_of(key), real.id, real.home(key), key)
  claim every parcel: Parcel {
    copies_in(effects.messages, key, parcel)
      == copies_in(turn.messages, key, parcel) + copies_in(asked, key, parcel)
  }

  claim every sent in effects.messages { sent.key != key or fits_home(sent, real.home(key)) }

  spec completed = completed_on(effects.completed, key)
  spec held = coherence.hold_completions(turn.line, real.line_of(key), key)
  claim start.complete(completed) == start.complete(turn.completed)?.complete(held)
  claim count_writes(completed) == count_writes(turn.completed)
  claim completed.size >= turn.completed.size

  prove every parcel: Parcel {
    copies_in(effects.messages, key, parcel)
      == copies_in(messages_about(effects.messages, key), key, parcel)
  } by {
    only_its_own_count(effects.messages, key, parcel)
  }

  prove every sent in messages_about(effects.messages, key) { fits_home(sent, real.home(key)) }

  model.completes_in_two_parts(start, turn.completed, held)
}

proof fn only_its_own_count(messages: [Message<Int, Int>], key: Int, parcel: Parcel) {
  claim copies_in(messages, key, parcel) == copies_in(messages_about(messages, key), key, parcel)
}
