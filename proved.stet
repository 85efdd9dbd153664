// This file is only here for its proofs, and the package's users can't import it.
//
// A Cluster is any number of real Nodes, and the messages that their calls have returned. Its five
// methods are all that a user can do, and they may be called in any order, so what they claim holds
// for every run and every order of delivery. The claims are about the object `watched`, which may
// be any one, while other objects are in use too.
//
// Each method makes the real call, and has the mirror take the watched object's turn in it. All but
// `begin` may also let a hold go on, so they end in the same four steps:
// 1. `run_hold` has the mirror take whatever steps that hold took on the object.
// 2. `effects_add_up` shows that the turn and those steps account for the call's effects on it.
// 3. The nodes then match the mirror again, which the prover has to be told before the next step.
// 4. The call's messages go on their way, which restores the rest of the invariant.
//
// Each method needs its own copy of them. No helper can be passed a Cluster whose invariant is yet
// to be restored, and with one that takes the mirror and the turn, the prover no longer shows that
// the methods end and never panic.
//
// In proofs/, model.stet is the plain variable that an object has to act like, and calls.stet and
// gathering.stet say what a call of a Node does. world.stet proves the rules for one object in
// small steps, and mirror.stet carries them over to the real nodes. budget.stet and distance.stet
// show why requests are answered, and holds.stet and deadlock.stet why holds complete.
//
// Keys and values are Ints here. The protocol only uses a key to look things up and to sort a
// hold's keys, and never looks into a value.

import ./coherence {
  CommitRefusal, Completion, Effects, GiveUpRefusal, HoldRefusal, Message, Node, NodeId,
  OperationId, Refusal, Turn, completed_on, fits_home, messages_about,
}
import ./proofs/model { Model }
import ./proofs/world {
  Parcel, World, copies_in, count_writes, parcel_of, run_hold, run_home, run_node,
}
import ./protocol/line { Line, Operation }

part proofs/deadlock, proofs/mirror

pub type Cluster {
  nodes: List<Node<Int, Int>>,
  in_flight: List<Message<Int, Int>> = [],
  watched: Int,
  home: NodeId,
  // The watched object again, in small steps. It has no effect on the nodes or their messages.
  mirror: World,
}
  // The invariant that the other claims follow from.
  claim mirrors_nodes(@mirror, @nodes, @watched, @home)
  claim mirrors_messages(@mirror, @in_flight, @watched, @home)
  claim every node in @nodes {
    node.has_settled_holds() and coherence.has_ascending_holds(node)
  }
  // An object has either one writer or any number of readers, never both.
  claim every i, writer in @nodes {
    every j, other in @nodes {
      if i != j and writer.access(@watched) == :read_write { other.access(@watched) == :no_access }
    }
  }
  claim every method {
    @watched == old @watched and @nodes.size == (old @nodes).size
  }

// The latest completed write or commit, the holder, and a node's pending operations.
spec fn Cluster.model(self, node: NodeId) -> Model {
  require 0 <= node < @nodes.size

  @mirror.model(node)
}

spec fn Cluster.has_only_copy(self, node: NodeId) -> Bool {
  every id, other in @nodes { id == node or other.access(@watched) == :no_access }
}

// The messages run out. This starts at 0, an operation on the object adds at most six, and each
// delivery lowers it.
spec fn Cluster.budget(self) -> Int {
  claim result >= 0

  @mirror.budget()
}

// There's a node for each initial value, and an object starts with that of its home.
pub fn Cluster.new(initials: [Int], take home_of: fn(Int) -> NodeId, watched: Int) -> Cluster {
  require 0 <= home_of(watched) < initials.size
  claim result.nodes.size == initials.size and result.watched == watched and result.budget() == 0
  claim not result.mirror.has_begun_write
  claim every node in 0..initials.size {
    result.model(node)
      == Model { node, value: initials[home_of(watched)], holder: none, pending: [] }
  }

  home = home_of(watched)
  nodes = List.filled_by(initials.size, id => Node<Int, Int>.new(id, home_of, initials[id]))
  Cluster { nodes, watched, home, mirror: World.new(initials.size, initials[home]) }
}

// Begins a read, a write or an eviction of any object.
pub fn Cluster.begin(
  edit self,
  node: Size,
  key: Int,
  operation: Operation<Int>,
) -> List<Completion<Int, Int>> {
  require node < @nodes.size and operation.action is not :hold
  claim terminates
  claim never panics
  claim every done in result { done.key == key }
  claim if key == @watched {
    (old self).model(node).begin(operation).complete(result) == @model(node)
  }

  claim if key == @watched and count_writes(result) > 0 { @has_only_copy(node) }
  claim every other in 0..@nodes.size {
    other == node or @model(other).pending == (old self).model(other).pending
  }

  claim if key != @watched { identical(@mirror, old @mirror) }
  claim @budget() <= (old self).budget() + 6
  claim @mirror.sets_nobody_back(old @mirror)
  claim @mirror.has_begun_write
    == ((old @mirror).has_begun_write or (key == @watched and operation.action is :write(_)))

  effects = start(edit @nodes[node], key, operation)
  if key == @watched {
    mirror_operation(edit @mirror, proof_only((old @nodes)[node]), node, @home, key, operation)
  }

  prove mirrors_nodes(@mirror, @nodes, @watched, @home)
  @in_flight.extend(effects.messages)
  effects.completed
}

fn start(edit node: Node<Int, Int>, key: Int, operation: Operation<Int>) -> Effects<Int, Int> {
  require operation.action is not :hold
  claim node.has_taken((old node).turn_for_operation(key, operation), key, result)
  claim node.differs_only_at(key, old node)

  match operation.action {
    :read => node.read(operation.id, key)
    :write(value) => node.write(operation.id, key, value)
    :evict => node.evict(operation.id, key)
    :hold => never
  }
}

// Begins a hold of any objects.
pub fn Cluster.hold(
  edit self,
  node: Size,
  id: OperationId,
  keys: [Int],
) -> List<Completion<Int, Int>> fails HoldRefusal {
  require node < @nodes.size
  claim terminates
  claim never panics

  spec was = (old self).model(node)
  spec begun = if keys.has(old @watched) { was.begin(Operation { id, action: :hold }) } else { was }
  claim if succeeds {
    begun.complete(completed_on(result, @watched)) == @model(node)
  } else {
    identical(@mirror, old @mirror)
  }

  claim if succeeds and count_writes(completed_on(result, @watched)) > 0 { @has_only_copy(node) }
  claim every other in 0..@nodes.size {
    other == node or @model(other).pending == (old self).model(other).pending
  }

  claim @budget() <= (old self).budget() + 6 * Int(keys.has(@watched))
  claim @mirror.sets_nobody_back(old @mirror)
  claim if succeeds {
    @mirror.has_begun_write == ((old @mirror).has_begun_write or keys.has(@watched))
  }

  spec turn = @nodes[node].turn_for_hold(id, keys, @watched)
  effects = @nodes[node].hold(id, keys)
  if keys.has(@watched) {
    operation = Operation<Int> { id, action: :hold }
    mirror_operation(edit @mirror, proof_only((old @nodes)[node]), node, @home, @watched, operation)
  }

  // These last steps are explained at the top of the file.
  run_hold(edit @mirror, node, @home, @watched, @nodes[node].copy_line(@watched))
  proof effects_add_up(@nodes[node], @watched, turn, begun, effects)
  prove mirrors_nodes(@mirror, @nodes, @watched, @home)
  @in_flight.extend(effects.messages)
  effects.completed
}

// Commits a hold. Whichever of its objects is watched, that has its new value by the end of this
// call, so they all change in one step.
pub fn Cluster.commit(
  edit self,
  node: Size,
  id: OperationId,
  values: [Int],
) -> List<Completion<Int, Int>> fails CommitRefusal {
  require node < @nodes.size
  claim terminates
  claim never panics

  spec keys_held = (old @nodes)[node].keys_of(id)
  spec was = (old self).model(node)
  spec ended = if keys_held.find(old @watched) is some(at) and values.get(at) is some(value) {
    was.commit(id, value)
  } else {
    some(was)
  }

  claim if succeeds {
    values.size == keys_held.size
      and ended?.complete(completed_on(result, @watched)) == @model(node)
  } else {
    identical(@mirror, old @mirror)
  }

  claim if succeeds and count_writes(completed_on(result, @watched)) > 0 { @has_only_copy(node) }
  claim every other in 0..@nodes.size {
    other == node or @model(other).pending == (old self).model(other).pending
  }

  claim @budget() <= (old self).budget()
  claim @mirror.sets_nobody_back(old @mirror)
  claim @mirror.has_begun_write == (old @mirror).has_begun_write

  // A recall never has to wait for a second hold to end.
  claim if succeeds and keys_held.has(@watched) { not @mirror.has_deferred_recall() }

  keys = @nodes[node].keys_of(id)
  spec turn = @nodes[node].turn_for_ending(id, keys, values, @watched)
  proof coherence.holds_are_distinct(@nodes[node], @watched)
  effects = @nodes[node].commit(id, values)
  if keys.find(@watched) is some(at) {
    mirror_ending(
      edit @mirror,
      proof_only((old @nodes)[node]),
      node,
      @home,
      @watched,
      id,
      values[at],
    )
  }

  // These last steps are explained at the top of the file.
  run_hold(edit @mirror, node, @home, @watched, @nodes[node].copy_line(@watched))
  proof effects_add_up(@nodes[node], @watched, turn, ended else was, effects)
  prove mirrors_nodes(@mirror, @nodes, @watched, @home)
  @in_flight.extend(effects.messages)
  effects.completed
}

// Gives up a hold, whether or not it has completed.
pub fn Cluster.give_up(edit self, node: Size, id: OperationId) -> List<Completion<Int, Int>>
    fails GiveUpRefusal {
  require node < @nodes.size
  claim terminates
  claim never panics

  spec was = (old self).model(node)
  claim if succeeds {
    was.give_up(id).complete(completed_on(result, @watched)) == @model(node)
  } else {
    identical(@mirror, old @mirror)
  }

  // It writes nothing, though it may let the node's own waiting writes complete.
  claim if succeeds {
    @model(node).value == was.value
      or any done in completed_on(result, @watched) { done.outcome is :written(_) }
  }

  // The hold doesn't complete now, and is no longer there to complete later.
  claim if succeeds {
    not @model(node).has_hold(id) and every done in completed_on(result, @watched) {
      done.id != id or done.outcome is not :held(_)
    }
  }

  claim if succeeds and count_writes(completed_on(result, @watched)) > 0 { @has_only_copy(node) }
  claim every other in 0..@nodes.size {
    other == node or @model(other).pending == (old self).model(other).pending
  }

  claim @budget() <= (old self).budget()
  claim @mirror.sets_nobody_back(old @mirror)
  claim @mirror.has_begun_write == (old @mirror).has_begun_write

  // A recall that the hold had put off is answered.
  spec line = (old @nodes)[node].line_of(old @watched)
  claim if succeeds and line.current_hold() == id and line.lock != :open {
    not @mirror.has_deferred_recall()
  }

  keys = @nodes[node].keys_of(id)
  spec turn = @nodes[node].turn_for_ending(id, keys, [], @watched)
  proof coherence.hold_is_only_on_its_keys(@nodes[node], id, @watched)
  prove keys.has(@watched) or was.give_up(id) == was
  proof coherence.holds_are_distinct(@nodes[node], @watched)
  effects = @nodes[node].give_up(id)
  if keys.has(@watched) {
    mirror_ending(edit @mirror, proof_only((old @nodes)[node]), node, @home, @watched, id, none)
  }

  // These last steps are explained at the top of the file.
  run_hold(edit @mirror, node, @home, @watched, @nodes[node].copy_line(@watched))
  proof effects_add_up(@nodes[node], @watched, turn, was.give_up(id), effects)

  // These two give the claims that the hold doesn't complete, and that it writes nothing.
  proof model.only_a_pending_hold_completes(
    was.give_up(id),
    completed_on(effects.completed, @watched),
    id,
  )
  proof model.only_a_write_changes_the_value(
    was.give_up(id),
    completed_on(effects.completed, @watched),
  )
  prove mirrors_nodes(@mirror, @nodes, @watched, @home)
  @in_flight.extend(effects.messages)
  effects.completed
}

// Whether an answer has completed an operation or locked the object. One that a given-up hold had
// asked for only has to clear the way for the node's other operations.
spec fn has_used_answer(
  before: Line<Int>,
  after: Line<Int>,
  completed: [Completion<Int, Int>],
) -> Bool {
  completed.size > 0 or after.lock != :open or (before.is_abandoned and not after.is_abandoned)
}

// Delivers any one of the messages that are on their way.
pub fn Cluster.deliver(edit self, position: Size) -> List<Completion<Int, Int>> fails Refusal {
  require position < @in_flight.size
  require @in_flight[position].key == @watched or 0 <= @in_flight[position].to < @nodes.size
  claim terminates
  claim never panics

  spec key = (old @in_flight)[position].key
  spec node = (old @in_flight)[position].to
  claim if key == @watched { succeeds and 0 <= node < @nodes.size }
  claim if succeeds {
    (old self).model(node).complete(completed_on(result, @watched)) == @model(node)
  }

  claim if succeeds and count_writes(completed_on(result, @watched)) > 0 { @has_only_copy(node) }
  claim every other in 0..@nodes.size {
    other == node or @model(other).pending == (old self).model(other).pending
  }

  // A message about another object can only let a hold of this one go on.
  claim if key != @watched {
    @mirror.latest == (old @mirror).latest
      and @budget() <= (old self).budget()
      and @mirror.sets_nobody_back(old @mirror)
  }

  claim if key != @watched
      and (fails or (old @nodes)[node].line_of(@watched).current_hold() is none) {
    identical(@mirror, old @mirror)
  }

  claim @mirror.has_begun_write == (old @mirror).has_begun_write
  claim if key == @watched { @budget() < (old self).budget() }
  claim if key == @watched and succeeds {
    every waiter: NodeId {
      if (old @mirror).is_waiting(waiter) {
        (waiter == node
            and has_used_answer(
              (old @nodes)[node].line_of(key),
              @nodes[node].line_of(key),
              completed_on(result, key),
            ))
          or @mirror.has_helped(waiter, old @mirror, parcel_of((old @in_flight)[position]))
      }
    }
  }

  prove key != @watched or copies_in(@in_flight, @watched, parcel_of(@in_flight[position])) > 0
  prove key != @watched or @mirror.copies(parcel_of(@in_flight[position])) > 0
  message = @in_flight.remove(position)
  effects = @nodes[message.to].receive(message)
  if message.key == @watched {
    mirror_delivery(edit @mirror, proof_only((old @nodes)[message.to]), @home, message)
  }

  spec real = (old @nodes)[node]
  spec turn = if key == @watched {
    real.turn_for_message(message)
  } else {
    real.empty_turn(@watched)
  }

  // These last steps are explained at the top of the file.
  run_hold(edit @mirror, message.to, @home, @watched, @nodes[message.to].copy_line(@watched))
  proof effects_add_up(@nodes[node], @watched, turn, (old self).model(node), effects)
  prove mirrors_nodes(@mirror, @nodes, @watched, @home)
  @in_flight.extend(effects.messages)
  effects.completed
}

// A node with a pending operation always awaits a message that's on its way, unless a hold has to
// take a step first. By the claims above, delivering that completes its oldest operation, locks the
// object for it, ends an abandoned request or shortens its distance, and nothing lengthens it. So
// no other node can keep it from its answer, however busy that is.
pub proof fn no_operation_starves(cluster: Cluster, node: Size) {
  require node < cluster.nodes.size and cluster.model(node).pending.size > 0
  require cluster.model(node).pending[0].action is not :hold or cluster.mirror.is_waiting(node)
  require not cluster.mirror.has_deferred_recall()
  claim cluster.mirror.is_waiting(node)
  claim any message in cluster.in_flight {
    message.key == cluster.watched
      and cluster.mirror.distance(node).awaits(node, parcel_of(message))
  }

  world.waiter_awaits_a_message(cluster.mirror, node)
}

// If no message is on its way and no completed hold has yet to end, then every operation
// has completed, holds included.
pub proof fn holds_never_deadlock(cluster: Cluster) {
  require every key: Int { cluster.could_watch(key) }
  require cluster.in_flight.is_empty()
  require every node in cluster.nodes {
    every id: OperationId { not node.is_holding(id) }
  }

  claim every node in 0..cluster.nodes.size { cluster.model(node).pending.is_empty() }

  spec nodes = cluster.nodes
  prove every twin: Cluster {
    if twin.in_flight.is_empty() and is_awaited(twin.nodes, twin.watched) {
      is_locked(twin.nodes, twin.watched)
    }
  } by {
    only_a_lock_is_awaited(twin)
  }

  // Whatever is awaited is locked, and nothing can be locked.
  prove every key: Int { is_locked(nodes, key) or not is_awaited(nodes, key) }
  prove every key: Int { not is_awaited(nodes, key) } by { nothing_is_locked(nodes, key) }
  prove every node in nodes { node.line_of(cluster.watched).operations.is_empty() } by {
    coherence.no_operation_is_left(node, cluster.watched)
  }
}

// From a hold's completion to its end, its node stays the writer, and nobody else has a copy.
pub proof fn holder_has_only_copy(cluster: Cluster, node: Size) {
  require node < cluster.nodes.size and cluster.model(node).holder == node
  claim cluster.nodes[node].access(cluster.watched) == :read_write and cluster.has_only_copy(node)
}

// Whether a node has no copy and waits for none, and no message about the object is on its way to
// it, apart from the requests and replies that a home gets.
spec fn Cluster.leaves_alone(self, node: NodeId) -> Bool {
  require 0 <= node < @nodes.size

  @nodes[node].line_of(@watched).is_detached() and every message in @in_flight {
    if message.key == @watched and message.to == node {
      node == @home and message.body is not :order(_)
    }
  }
}

// By the claims on Line, a node is detached from when its eviction completes until a later
// operation asks for the object.
pub proof fn detached_node_is_left_alone(cluster: Cluster, node: Size) {
  require node < cluster.nodes.size and cluster.nodes[node].line_of(cluster.watched).is_detached()
  claim cluster.leaves_alone(node)

  prove every message in cluster.in_flight {
    message.key != cluster.watched
      or copies_in(cluster.in_flight, cluster.watched, parcel_of(message)) > 0
  }
}

// A node that has no operation waiting and lists nothing to evict has no copy, and none is on its
// way to it.
pub proof fn idle_node_lists_all_it_may_get(cluster: Cluster, node: Size) {
  require node < cluster.nodes.size and cluster.model(node).pending.is_empty()
  claim cluster.nodes[node].cached_keys().has(cluster.watched) or cluster.leaves_alone(node)

  if cluster.nodes[node].line_of(cluster.watched).is_detached() {
    detached_node_is_left_alone(cluster, node)
  }
}

// No node keeps anything of an object that nobody has written, has a copy of or is asking for.
pub proof fn unused_object_is_forgotten(cluster: Cluster) {
  require not cluster.mirror.has_begun_write
  require every id, node in cluster.nodes {
    node.access(cluster.watched) == :no_access and cluster.model(id).pending.is_empty()
  }

  claim every node in cluster.nodes { not node.remembers(cluster.watched) }

  prove every peer in cluster.mirror.peers { not peer.line.is_abandoned }
  prove every peer in cluster.mirror.peers { peer.line.is_unused() }
  prove every peer in cluster.mirror.peers {
    peer.line.wait is none and peer.line.cached is :nothing
  }

  prove cluster.mirror.home.is_unused()
}
