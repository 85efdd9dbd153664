// What's true of a World between any two steps. It doubles as a table of the protocol's states.

part of world

// The home names only real nodes, gives none of them two roles, and any value that it has is the
// latest.
spec fn is_home_sound(home: Entry<Int>, size: Int, latest: Int, recalled: NodeId?) -> Bool {
  readers = home.readers
  unacknowledged = home.unacknowledged
  fits_state = match home.state {
    :shared(value) => value == latest
    :owned(owner) => is_node(owner, size) and readers.is_empty()
    :granting_read(reader, value) => {
      is_node(reader, size) and not readers.has(reader) and value == latest
    }
    :recalling(reader, owner) => {
      is_node(reader, size) and is_node(owner, size) and reader != owner and readers.is_empty()
    }
    :invalidating(writer, value) => {
      has_one_role = not readers.has(writer) and not unacknowledged.has(writer)
      is_node(writer, size) and has_one_role and (value is none or value == latest)
    }
    :granting_write(writer) => is_node(writer, size) and readers.is_empty()
  }

  fits_recall = match (recalled, home.state) {
    (none, _) => true
    (some(node), :recalling(_, owner)) => node == owner
    (some(node), :granting_write(writer)) => is_node(node, size) and node != writer
    else => false
  }

  fits_state
    and fits_recall
    and (home.state is :invalidating(_, _) or unacknowledged.is_empty())
    and (every node in readers { is_node(node, size) and not unacknowledged.has(node) })
    and (every node in unacknowledged { is_node(node, size) })
    and every node in home.backlog.nodes { is_node(node, size) }
}

spec fn has_writer(home: Entry<Int>) -> Bool {
  home.state is :granting_write(_) | :owned(_) | :recalling(_, _)
}

spec fn is_only_read(home: Entry<Int>, peers: [Peer]) -> Bool {
  not home.has_granted_write and every peer in peers {
    not peer.line.is_abandoned and every operation in peer.line.operations.items() {
      operation.action is not :write(_) | :hold
    }
  }
}

spec fn is_node(node: NodeId, size: Int) -> Bool { 0 <= node < size }

// A node's copy and its messages agree with the role that the home gives it.
spec fn is_peer_sound(
  home: Entry<Int>,
  node: NodeId,
  peer: Peer,
  latest: Int,
  recalled: NodeId?,
) -> Bool {
  cached = peer.line.cached
  wait = peer.line.wait

  // A recall that has to wait for a hold to end is as good as one that's still on its way.
  order: Order<Int>? = match peer.line.deferred {
    some(:for_reader(to)) => :forward_read(to)
    some(:for_writer(to)) => :forward_write(to)
    none => peer.order
  }

  reply = peer.reply
  is_quiet = order is none and reply is none
  has_nothing = cached is :nothing
  is_reader = cached == :shared(latest)
  is_owner = cached == :exclusive(latest)

  // The node's request, if the home hasn't begun to serve it.
  queued = home.backlog.request_of(node)
  unserved: Request<Int>? = if peer.request is none { queued } else { peer.request }

  // The node waits for that request and nothing else. Whatever its role, it may have one.
  awaits_turn = match unserved {
    none => wait is none
    some(:read) => wait == :to_read and has_nothing
    some(:write) => wait == :to_write and not is_owner
    some(:release) => wait == :to_evict and not is_owner
    some(:write_back(value)) => wait == :to_evict and (value == latest or not is_owner)
  }

  // The home has begun to serve the node, which has no answer yet.
  is_served = unserved is none and reply is none
  awaits_read = is_served and wait == :to_read and has_nothing
  awaits_write = is_served and wait == :to_write

  fits_role = match home.state {
    :owned(owner) if node == owner => is_owner and is_quiet and awaits_turn
    :granting_read(reader, _) if node == reader => {
      (awaits_read and order == :grant_read(latest))
        or (is_reader and awaits_turn and order is none and reply == :received)
    }
    :recalling(reader, _) if node == reader => if recalled is none {
      (awaits_read and order == :share(latest))
        or (is_reader and awaits_turn and order is none and reply == :received_from_owner(latest))
    } else {
      awaits_read and order is none
    }
    :recalling(reader, owner) if node == owner => if recalled is none {
      is_reader and is_quiet and awaits_turn
    } else {
      is_owner and awaits_turn and order == :forward_read(reader) and reply is none
    }
    :invalidating(writer, value) if node == writer => {
      awaits_write and order is none and if value is none { is_reader } else { has_nothing }
    }
    :granting_write(writer) if node == writer => if recalled is none {
      (awaits_write and has_nothing and order == :grant_write(latest))
        or (awaits_write and is_reader and order == :upgrade)
        or (is_owner and awaits_turn and order is none and reply == :received)
    } else {
      awaits_write and has_nothing and order is none
    }
    :granting_write(writer) if recalled == node => {
      is_owner and awaits_turn and order == :forward_write(writer) and reply is none
    }
    else => if home.readers.has(node) {
      is_reader and is_quiet and awaits_turn
    } else if home.unacknowledged.has(node) {
      (is_reader and awaits_turn and order == :invalidate and reply is none)
        or (has_nothing and awaits_turn and order is none and reply == :invalidated)
    } else {
      (has_nothing and is_quiet and awaits_turn)
        or (is_served and wait == :to_evict and order == :evicted)
    }
  }

  fits_role
    and (peer.request is none or queued is none)
    and (peer.order is none or peer.line.deferred is none)
}
