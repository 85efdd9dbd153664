// Why no operation starves: a waiting node never gets further from its answer, whatever the others
// begin, and there's always a message on its way that will bring it closer, unless a hold has put
// off the home's recall. Ending that hold then sends one.

part of world

pub spec fn World.is_waiting(self, node: NodeId) -> Bool {
  0 <= node < @peers.size and @peers[node].line.wait is not none
}

pub spec type Distance =
  // The node's request is on its way.
  | asking
  // The home has the request, at this place in its backlog, or at 0 if it's being served. The one
  // that's being served needs this many more deliveries.
  | queued(place: Int, deliveries: Int)
  // The answer is on its way.
  | answered

pub spec fn World.distance(self, node: NodeId) -> Distance {
  require 0 <= node < @peers.size

  peer = @peers[node]
  if peer.request is not none { return :asking }
  if peer.is_answered() { return :answered }
  :queued(@home.backlog.place_of(node), @service_left())
}

// No number here goes below 0, so a distance can't keep getting shorter forever.
pub spec fn Distance.is_shorter_than(self, before: Distance) -> Bool {
  match (self, before) {
    (:queued(place, deliveries), :queued(old_place, old_deliveries)) => {
      0 <= place < old_place or (place == old_place and 0 <= deliveries < old_deliveries)
    }
    (:queued(_, _) | :answered, :asking) | (:answered, :queued(_, _)) => true
    else => false
  }
}

pub spec fn Distance.is_at_most(self, before: Distance) -> Bool {
  self == before or @is_shorter_than(before)
}

// Whether a node at this distance is waiting for such a message.
pub spec fn Distance.awaits(self, node: NodeId, parcel: Parcel) -> Bool {
  match self {
    :asking => parcel.peer == node and parcel.body is :request(_)
    :queued(_, _) => parcel.body is not :request(_) and parcel.body is not :order(:evicted)
    :answered => parcel.peer == node and parcel.body is :order(_)
  }
}

// The deliveries that the request which is being served still needs.
spec fn World.service_left(self) -> Int {
  claim result >= 0

  unsent = if @home.state is :invalidating(_, _) { 2 * @home.readers.size + 2 } else { 0 }
  unsent + @peers.sum(peer => peer.service_left())
}

spec fn Peer.service_left(self) -> Int {
  claim result >= 0

  Int(@reply is not none) + 2 * Int(@line.deferred is not none) + match @order {
    none | some(:evicted) => 0
    some(:forward_read(_) | :forward_write(_)) => 3
    else => 2
  }
}

// Whether each node that was waiting still is, at no greater distance.
pub spec fn World.sets_nobody_back(self, before: World) -> Bool {
  opaque

  every node: NodeId {
    if before.is_waiting(node) {
      @is_waiting(node) and @distance(node).is_at_most(before.distance(node))
    }
  }
}

// Whether a delivery has left a node no further from its answer, and closer if it awaited that.
pub spec fn World.has_helped(self, node: NodeId, before: World, parcel: Parcel) -> Bool {
  require before.is_waiting(node)

  was = before.distance(node)
  @is_waiting(node)
    and (@distance(node).is_shorter_than(was)
      or (@distance(node) == was and not was.awaits(node, parcel)))
}

pub proof fn no_setback_in_two_steps(first: World, second: World, third: World) {
  require second.sets_nobody_back(first) and third.sets_nobody_back(second)
  claim third.sets_nobody_back(first)
}

pub proof fn help_is_kept(first: World, second: World, third: World, parcel: Parcel) {
  require third.sets_nobody_back(second)
  claim every node: NodeId {
    if first.is_waiting(node) and second.has_helped(node, first, parcel) {
      third.has_helped(node, first, parcel)
    }
  }
}

// Whether a recall is waiting for a hold to end.
pub spec fn World.has_deferred_recall(self) -> Bool {
  any peer in @peers { peer.line.deferred is not none }
}

pub proof fn waiter_awaits_a_message(world: World, node: NodeId) {
  require world.is_waiting(node) and world.home.is_at_rest() and not world.has_deferred_recall()
  claim world.awaited(node) is some(parcel)
    and world.copies(parcel) > 0
    and world.distance(node).awaits(node, parcel)

  if world.distance(node) is :queued(_, _) { busy_home_awaits_a_message(world) }
}

// One of the messages that a node is waiting for.
pub spec fn World.awaited(self, node: NodeId) -> Parcel? {
  require 0 <= node < @peers.size

  match @distance(node) {
    :asking => Parcel { peer: node, body: :request(try @peers[node].request) }
    :answered => Parcel { peer: node, body: :order(try @peers[node].order) }
    :queued(_, _) => {
      peer = try @peers.find_where(each => each.service_left() > 0)
      if @peers[peer].reply is some(reply) { return Parcel { peer, body: :reply(reply) } }
      Parcel { peer, body: :order(try @peers[peer].order) }
    }
  }
}

proof fn busy_home_awaits_a_message(world: World) {
  require world.home.is_at_rest() and world.home.state is not :shared(_) | :owned(_)
  require not world.has_deferred_recall()
  claim any peer in world.peers { peer.service_left() > 0 }

  spec busy = world.recalled else match world.home.state {
    :granting_read(node, _) | :recalling(node, _) | :granting_write(node) => node
    else => world.home.unacknowledged.key_at(0)
  }

  prove 0 <= busy < world.peers.size and world.peers[busy].service_left() > 0
}
