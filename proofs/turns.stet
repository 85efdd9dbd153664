// A World's steps, run until none is left, as a Node runs them in one call.

part of world

// All that a World knows of a message. An order goes to the peer, and the rest come from it.
pub data Parcel { peer: NodeId, body: Body<Int> }

pub spec fn parcel_of(message: Message<Int, Int>) -> Parcel {
  Parcel {
    peer: if message.body is :order(_) { message.to } else { message.from },
    body: message.body,
  }
}

// How many such messages are on their way.
pub spec fn World.copies(self, parcel: Parcel) -> Int {
  peer = @peers.get(parcel.peer) else return 0
  Int(match parcel.body {
    :request(request) => peer.request == request
    :order(order) => peer.order == order
    :reply(reply) => peer.reply == reply
  })
}

// The same, for one object's messages in a list.
pub spec fn copies_in(messages: [Message<Int, Int>], key: Int, parcel: Parcel) -> Int {
  messages.count(message => message.key == key and parcel_of(message) == parcel)
}

pub spec fn World.model(self, node: NodeId) -> Model {
  require 0 <= node < @peers.size

  Model { node, value: @latest, holder: @holder, pending: @peers[node].line.operations.items() }
}

pub spec fn World.has_only_copy(self, node: NodeId) -> Bool {
  every other, peer in @peers { other == node or peer.line.access() == :no_access }
}

pub spec fn count_writes(completed: [Completion<Int, Int>]) -> Int {
  completed.count(done => done.outcome is :written(_))
}

pub fn run_node(edit world: World, node: Size, home: NodeId, key: Int) {
  require node < world.peers.size
  claim terminates
  claim never panics
  claim world.sets_nobody_back(old world)
  claim world.budget() <= (old world).budget()

  spec whole = line_run((old world).peers[node].line, node, home, key)
  claim world.peers.size == (old world).peers.size and identical(world.home, (old world).home)
  claim every other, peer in world.peers {
    identical(
      peer.line,
      if other == node { kept(whole.end) } else { (old world).peers[other].line },
    )
  }

  claim every parcel: Parcel {
    world.copies(parcel) == (old world).copies(parcel) + copies_in(whole.messages, key, parcel)
  }

  claim (old world).model(node).complete(whole.completed) == world.model(node)
  claim count_writes(whole.completed) == 0 or world.has_only_copy(node)

  spec start = (old world).peers[node].line
  claim if can_complete(start) { whole.completed.size > 0 or start.lock != :open }

  while not world.peers[node].line.is_at_rest() {
    spec rest = line_run(world.peers[node].line, node, home, key)

    invariant identical(rest.end, whole.end)
    invariant every other, peer in world.peers {
      other == node or identical(peer, (old world).peers[other])
    }

    invariant every parcel: Parcel {
      world.copies(parcel) + copies_in(rest.messages, key, parcel)
        == (old world).copies(parcel) + copies_in(whole.messages, key, parcel)
    }

    // The completions still to come take the model to where all of them would have.
    invariant world.model(node).complete(rest.completed)
      == (old world).model(node).complete(whole.completed)
    invariant count_writes(whole.completed) == count_writes(rest.completed)
      or world.has_only_copy(node)
    invariant if can_complete(start) {
      whole.completed.size > 0 or identical(world.peers[node].line, start)
    }

    decreases world.peers[node].line.steps_left()

    step_node(edit world, node, home, key)
  }

  world.forget(node)
}

fn step_node(edit world: World, node: Size, home: NodeId, key: Int) {
  require node < world.peers.size
  proved require not world.peers[node].line.is_at_rest()
  claim terminates
  claim never panics
  claim world.peers.size == (old world).peers.size and identical(world.home, (old world).home)
  claim world.peers[node].line.steps_left() < (old world).peers[node].line.steps_left()
  claim world.budget() <= (old world).budget() and world.sets_nobody_back(old world)
  claim every other, peer in world.peers {
    other == node or identical(peer, (old world).peers[other])
  }

  spec whole = line_run((old world).peers[node].line, node, home, key)
  claim identical(line_run(world.peers[node].line, node, home, key).end, whole.end)
  claim every parcel: Parcel {
    world.copies(parcel)
        + copies_in(line_run(world.peers[node].line, node, home, key).messages, key, parcel)
      == (old world).copies(parcel) + copies_in(whole.messages, key, parcel)
  }

  claim world.model(node).complete(line_run(world.peers[node].line, node, home, key).completed)
    == (old world).model(node).complete(whole.completed)
  claim count_writes(whole.completed)
      == count_writes(line_run(world.peers[node].line, node, home, key).completed)
    or world.has_only_copy(node)

  claim if can_complete((old world).peers[node].line) { whole.completed.size > 0 }

  outcome = world.advance_node(node)
  prove line_step((old world).peers[node].line) is some((next, progress))
    and identical(next, world.peers[node].line)
    and match progress {
      :completed(_, done) =>
        outcome == done and world.peers[node].request == (old world).peers[node].request
      :asked(request) => outcome is none
        and world.peers[node].request == request
        and (old world).peers[node].request is none
    }
}

// Takes the steps of a hold that have brought the real node's line to `end`.
pub fn run_hold(edit world: World, node: Size, home: NodeId, key: Int, end: Line<Int>) {
  require node < world.peers.size
  proved require end.follows(world.peers[node].line)
  claim never panics
  claim world.sets_nobody_back(old world)
  claim world.budget() <= (old world).budget()

  spec start = (old world).peers[node].line
  claim world.peers.size == (old world).peers.size and identical(world.home, (old world).home)
  claim if start.current_hold() is none { identical(world, old world) }
  claim world.latest == (old world).latest
  claim world.initial == (old world).initial
    and world.has_begun_write == (old world).has_begun_write
  claim every other, peer in world.peers {
    identical(peer.line, if other == node { end } else { (old world).peers[other].line })
  }

  claim every parcel: Parcel {
    world.copies(parcel)
      == (old world).copies(parcel)
        + copies_in(hold_messages(start, end, node, home, key), key, parcel)
  }

  claim (old world).model(node).complete(hold_completions(start, end, key)) == world.model(node)

  // These steps undo no progress that the same call has already made.
  claim every first: World {
    if (old world).sets_nobody_back(first) { world.sets_nobody_back(first) }
  } by {
    no_setback_in_two_steps(first, old world, world)
  }

  claim every first: World {
    every parcel: Parcel {
      every waiter: NodeId {
        if first.is_waiting(waiter) and (old world).has_helped(waiter, first, parcel) {
          world.has_helped(waiter, first, parcel)
        }
      }
    }
  }

  if end.wait is not none or end.lock != :open { world.gather(node) }
  if end.lock == :completed { _ = world.complete_hold(node) }
}

pub fn run_home(edit world: World, home: NodeId, key: Int) {
  claim terminates
  claim never panics
  claim world.sets_nobody_back(old world)
  claim world.budget() <= (old world).budget()

  spec whole = entry_run((old world).home, home, key)
  claim world.peers.size == (old world).peers.size and world.latest == (old world).latest
  claim identical(world.home, kept_entry(whole.end, world.initial))
  claim every node, peer in world.peers { identical(peer.line, (old world).peers[node].line) }
  claim every parcel: Parcel {
    world.copies(parcel) == (old world).copies(parcel) + copies_in(whole.messages, key, parcel)
  }

  while not world.home.is_at_rest() {
    spec rest = entry_run(world.home, home, key)

    invariant identical(rest.end, whole.end)
    invariant every parcel: Parcel {
      world.copies(parcel) + copies_in(rest.messages, key, parcel)
        == (old world).copies(parcel) + copies_in(whole.messages, key, parcel)
    }

    decreases world.home.steps_left()

    step_home(edit world, home, key)
  }

  world.forget_at_home()
}

fn step_home(edit world: World, home: NodeId, key: Int) {
  proved require not world.home.is_at_rest()
  claim world.home.steps_left() < (old world).home.steps_left()
  claim world.budget() <= (old world).budget() and world.sets_nobody_back(old world)
  claim world.peers.size == (old world).peers.size and world.latest == (old world).latest
  claim every node, peer in world.peers { identical(peer.line, (old world).peers[node].line) }

  spec whole = entry_run((old world).home, home, key)
  claim identical(entry_run(world.home, home, key).end, whole.end)
  claim every parcel: Parcel {
    world.copies(parcel) + copies_in(entry_run(world.home, home, key).messages, key, parcel)
      == (old world).copies(parcel) + copies_in(whole.messages, key, parcel)
  }

  world.advance_home()
}
