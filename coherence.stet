// A directory protocol that lets nodes keep local copies of shared values without ever reading an
// outdated one.
//
// A Node does no input or output. Each call returns the messages to send and the operations that
// have completed, and the caller hands each message to the `receive` of the node that it's for.
//
// In protocol/, line.stet is a node's side of an object, and entry.stet is the home's. To the home,
// a hold is just a slow writer, so holds need no messages of their own. hold.stet has the two rules
// that keep them from deadlocking.

pub module

must only panic explicitly

part protocol/holding
part proofs/calls, proofs/gathering, proofs/holds

import ./protocol/entry { Entry }
import ./protocol/hold { Hold, line_in }
import ./protocol/line { Line, Lines, Operation }
import ./protocol/messages { must_come_from_home }
import ./protocol/peak { Peak }
import ./protocol/printing { as_part }

pub type NodeId = messages.NodeId
pub type OperationId = line.OperationId
pub type Outcome<V: Owned> = line.Outcome<V>
pub type Access = line.Access
pub type Message<K: Owned, V: Owned> = messages.Message<K, V>
pub type Refusal = messages.Refusal
pub type HoldRefusal = hold.HoldRefusal
pub type CommitRefusal = hold.CommitRefusal
pub type GiveUpRefusal = hold.GiveUpRefusal

// The parts of a message, which only a caller with its own wire format has to look at.
pub type Body<V: Owned> = messages.Body<V>
pub type Request<V: Owned> = messages.Request<V>
pub type Order<V: Owned> = messages.Order<V>
pub type Reply<V: Owned> = messages.Reply<V>

pub data Completion<K: Owned, V: Owned> { id: OperationId, key: K, outcome: Outcome<V> }

// What a call leaves for its caller to do. The operations took effect during that call, in this
// order. Some messages may be addressed to the node itself, and have to be delivered like the rest.
pub data Effects<K: Owned, V: Owned> {
  messages: List<Message<K, V>> = [],
  completed: List<Completion<K, V>> = [],
}

Completion<K: Shown + Owned + Copy, V: Shown + Owned + Copy> is Shown {
  fn text(self) -> Text {
    "Completion \{ id: {@id}, key: {as_part(@key)}, outcome: {@outcome} }"
  }
}

Effects<K: Shown + Owned + Copy, V: Shown + Owned + Copy> is Shown {
  fn text(self) -> Text {
    "Effects \{ messages: {@messages}, completed: {@completed} }"
  }
}

// One member of a cluster. It may have a copy of any object, and it's the home of some of them.
pub type Node<K: Key + Owned + Copy, V: Owned + Copy> {
  pub readonly id: NodeId,
  home_of: fn(K) -> NodeId,
  initial: V,
  lines: Lines<K, V> = Map(),
  lines_peak: Peak = Peak.new(),
  // The entries are boxed, so that the map's spare room doesn't grow with the value.
  directory: Map<K, Box<Entry<V>>> = Map(),
  directory_peak: Peak = Peak.new(),
  holds: Map<OperationId, Hold<K>> = Map(),
  holds_peak: Peak = Peak.new(),
}
  // No call leaves a step untaken, or keeps anything of a copy that's been evicted, or of an
  // unwritten object that nobody is using.
  claim every pub method {
    if (old self).is_settled() { @is_settled() }
  }
  claim every pub method {
    if (old self).is_settled() and (old self).has_settled_holds() { @has_settled_holds() }
  }

// Each node of a cluster needs its own `id`, and the same `home_of` for the cluster's whole life.
// The objects whose home is this node hold `initial` until they're first written.
pub fn Node.new(id: NodeId, take home_of: fn(K) -> NodeId, take initial: V) -> Node<K, V> {
  claim result.id == id and result.is_settled() and result.has_settled_holds()

  Node { id, home_of, initial }
}

// Begins a read. It completes in this call if the node has a copy and no earlier operation on the
// object is waiting.
pub fn Node.read(edit self, id: OperationId, key: K) -> Effects<K, V> {
  claim terminates
  claim never panics
  claim @has_taken((old self).turn_for_operation(key, Operation { id, action: :read }), key, result)
  claim @has_addressed(key, result) and @differs_only_at(key, old self)
  claim if (old self).is_idle(key) and (old self).access(key) != :no_access {
    @has_hit(key, result, old self)
  }

  @submit(key, Operation { id, action: :read })
}

// Begins a write, which completes with the value that it replaced. That's in this call if the node
// is already the writer and no earlier operation on the object is waiting.
pub fn Node.write(edit self, id: OperationId, key: K, take value: V) -> Effects<K, V> {
  claim terminates
  claim never panics
  claim @has_taken(
    (old self).turn_for_operation(key, Operation { id, action: :write(Box.of(value)) }),
    key,
    result,
  )
  claim @has_addressed(key, result) and @differs_only_at(key, old self)
  claim if (old self).is_idle(key) and (old self).access(key) == :read_write {
    @has_hit(key, result, old self)
  }

  @submit(key, Operation { id, action: :write(Box.of(value)) })
}

// Begins to drop the node's copy of an object, after its earlier operations on that object, and
// after any grant that a given-up hold had asked for. When this completes, a value that the node
// wrote is at the home, with another node, or in a message that the node has returned, which still
// has to be delivered.
pub fn Node.evict(edit self, id: OperationId, key: K) -> Effects<K, V> {
  claim terminates
  claim never panics
  claim @has_taken(
    (old self).turn_for_operation(key, Operation { id, action: :evict }),
    key,
    result,
  )
  claim @has_addressed(key, result) and @differs_only_at(key, old self)

  @submit(key, Operation { id, action: :evict })
}

// Begins a hold of some objects. Once the node is the writer of them all, and its earlier
// operations on them are over, one call returns a completion for each key, in this order. Nobody
// else can use the objects from then until `commit` or `give_up`, so call one of those without
// first waiting for another operation.
pub fn Node.hold<K: Key + Owned + Copy + Ordered, V: Owned + Copy>(
  edit self,
  id: OperationId,
  keys: [K],
) -> Effects<K, V> fails HoldRefusal {
  claim terminates
  claim never panics
  claim if fails { identical(self, old self) }
  claim (fails :no_keys) == keys.is_empty()
  claim (fails :repeated_key) == not keys.all_distinct(key => key)
  claim succeeds == (keys.size > 0 and keys.all_distinct(key => key) and not (old @holds).has(id))
  claim @is_same_node(old self)
  claim if succeeds {
    every key: K {
      @has_continued((old self).turn_for_hold(id, keys, key), key, result)
    }
  }

  claim @has_same_holds(old self, but: id)
  claim if succeeds {
    @holds.get(id) is some(added) and added.keys == keys and added.is_ascending()
  }

  begun = Hold.new(keys, proof_only(@next_serial()))
  if @holds.has(id) { fail :id_in_use }

  @holds[id] = begun
  var effects = @submit_all(id, keys)
  prove if (old self).is_settled() and (old self).has_settled_holds() {
    @has_sound_holds() and every other: OperationId { other == id or @is_resting(other) }
  } by {
    after_a_hold(old self, self, id, @holds[id])
  }

  @run_hold(id, edit effects)
  effects
}

// Writes a value for each key of a completed hold, in the same order, and ends the hold. It has no
// completion of its own, and returns those of whatever can now go on.
pub fn Node.commit(edit self, id: OperationId, take values: List<V>) -> Effects<K, V>
    fails CommitRefusal {
  claim terminates
  claim never panics
  claim if fails { identical(self, old self) }

  spec keys_held = (old self).keys_of(id)
  claim (fails :not_held) == not (old self).is_holding(id)
  claim succeeds == ((old self).is_holding(id) and values.size == keys_held.size)
  claim @is_same_node(old self)
  claim if succeeds {
    every key: K {
      @has_continued((old self).turn_for_ending(id, keys_held, values, key), key, result)
    }
  }

  claim @has_same_holds(old self, but: id) and (fails or not @holds.has(id))

  ended = @holds.get(id) else fail :not_held
  if not ended.keys.all(key => @lines.get(key)?.is_held_by(id) == true) { fail :not_held }
  if values.size != ended.keys.size { fail :wrong_value_count }

  @end_hold(id, values) else fail :not_held
}

// Ends a hold without writing anything, whether or not it has completed. It has no completion of
// its own, and returns those of whatever can now go on. If the hold was waiting for an object, that
// request is still granted, and makes the node the writer.
pub fn Node.give_up(edit self, id: OperationId) -> Effects<K, V> fails GiveUpRefusal {
  claim terminates
  claim never panics
  claim if fails { identical(self, old self) }
  claim succeeds == (old @holds).has(id)
  claim @is_same_node(old self)
  claim if succeeds {
    every key: K {
      @has_continued((old self).turn_for_ending(id, (old self).keys_of(id), [], key), key, result)
    }
  }

  claim @has_same_holds(old self, but: id) and not @holds.has(id)

  @end_hold(id, values: []) else fail :no_such_hold
}

// Lists the objects that the node could evict: those that it can read without asking, and those
// whose grant a given-up hold has left on its way. This goes through all the node's copies.
pub fn Node.cached_keys(self) -> List<K> {
  claim every key: K {
    result.has(key) == (@access(key) != :no_access or @line_of(key).is_abandoned)
  }

  claim result.all_distinct(key => key)

  @lines.filter_map((key, object) => if object.has_something_to_evict() { some(key) } else { none })
}

// Says what the node's copy of an object allows just now.
pub fn Node.access(self, key: K) -> Access {
  claim result == @line_of(key).access()

  @lines.get(key)?.access() else :no_access
}

// Takes in a message. One that's refused changes nothing.
pub fn Node.receive(edit self, take message: Message<K, V>) -> Effects<K, V> fails Refusal {
  claim terminates
  claim never panics
  claim if fails { identical(self, old self) }
  claim if (old self).turn_for_message(message) succeeds { succeeds }
  claim (fails :wrong_node) == (message.to != @id)
  claim (fails :wrong_home)
    == (message.to == @id and message.body is not :order(_) and @home(message.key) != @id)
  claim @is_same_node(old self) and @has_same_holds(old self, but: none)

  // Only an order that leaves a hold as the object's oldest operation can lead to more than a turn.
  spec turn = (old self).turn_for_message(old message)
  claim if succeeds and (message.body is not :order(_) or turn.line.current_hold() is none) {
    @has_taken(turn, message.key, result)
      and @has_addressed(message.key, result)
      and @differs_only_at(message.key, old self)
  }

  claim if succeeds { @has_continued(turn, message.key, result) }
  claim if succeeds {
    every other: K {
      other == message.key or @has_continued((old self).empty_turn(other), other, result)
    }
  }

  // An owner shares an object or hands it over, and every other order has to come from the home.
  spec is_from_home = old message.from == (old self).home(old message.key)
  claim if not is_from_home and message.to == @id and message.body is :order(order) {
    order is :share(_) | :grant_write(_) or fails :unexpected
  }

  // Whatever anyone else sends, the node's copy stays as it is, and isn't promised to another.
  claim if not is_from_home and (old self).line_of(message.key).cached is not :nothing {
    identical(@line_of(message.key), (old self).line_of(message.key))
  }

  // Not even a stray message makes a home forget an object that may have been written.
  claim if (old self).entry_of(message.key).has_granted_write {
    @directory.has(message.key) and @entry_of(message.key).has_granted_write
  }

  Message { from, to, key, body } = take message
  if to != @id { fail :wrong_node }
  if body is not :order(_) and @home_of(key) != @id { fail :wrong_home }

  var effects = Effects<K, V> {}
  match take body {
    :request(request) => {
      @open_entry(key).enqueue(from, request)
      @run_entry(key, edit effects)
    }
    :reply(reply) => {
      edit object = @directory.get(key) else fail :unexpected
      object.accept(from, reply)
      @run_entry(key, edit effects)
    }
    :order(order) => {
      if must_come_from_home(order) and from != @home_of(key) { fail :unexpected }
      effects = @obey(key, order)
      proof is_all_about(effects, key)
      proof after_a_turn(old self, self, key)
      @resume_hold(key, edit effects)
    }
  }

  effects
}

fn Node.submit(edit self, key: K, take operation: Operation<V>) -> Effects<K, V> {
  claim @has_taken((old self).turn_for_operation(key, operation), key, result)
  claim @has_addressed(key, result) and @differs_only_at(key, old self)
  claim if (old self).is_settled() { @is_settled() }
  claim if (old self).is_settled() {
    if operation.action is :hold {
      adds_hold((old self).line_of(key), @line_of(key), operation.id)
    } else if (old self).has_settled_holds() {
      @has_settled_holds()
    }
  }

  @open_line(key).submit(operation)
  var effects = Effects<K, V> {}
  @run_line(key, edit effects)
  prove if (old self).is_settled()
      and (old self).has_settled_holds()
      and (old operation).action is not :hold {
    @has_settled_holds()
  } by {
    after_a_turn(old self, self, key)
  }

  effects
}

fn Node.obey(edit self, key: K, take order: Order<V>) -> Effects<K, V> fails Refusal {
  claim if fails { identical(self, old self) }
  claim succeeds == ((old self).turn_for_order(key, order) succeeds)
  claim if succeeds {
    @has_taken((old self).turn_for_order(key, order), key, result)
  }

  claim if succeeds {
    @has_addressed(key, result) and @differs_only_at(key, old self)
  }

  claim if (old self).is_settled() { @is_settled() }
  claim keeps_holds((old self).line_of(key), @line_of(key))

  edit object = @lines.get(key) else fail :unexpected
  response = object.obey(order)
  @respond(key, response)
}

// Sends a line's response to an order or a hold's end, and then lets its operations go on.
fn Node.respond(edit self, key: K, take response: line.Response<V>) -> Effects<K, V> {
  proved require @lines.has(key)
  claim @has_taken(
    (old self).line_turn(key, (old self).line_of(key), @messages_for(key, response)),
    key,
    result,
  )
  claim @has_addressed(key, result) and @differs_only_at(key, old self)
  claim @line_of(key).is_at_rest() and @lines.has(key) == not @line_of(key).is_unused()

  var effects = Effects<K, V> {}
  match take response {
    :to_home(reply) => effects.send(@id, @home_of(key), key, :reply(reply))
    :to_peer(sent) => effects.send(@id, sent.to, key, :order(sent.order))
    :silence => {}
  }

  @run_line(key, edit effects)
  effects
}

// A node that keeps no line or no entry for an object acts as if it had a new one.
fn Node.open_line(edit self, key: K) -> edit Line<V> {
  @lines.get_or_insert_by(key, () => Box.of(Line<V>.new()))
}

fn Node.open_entry(edit self, key: K) -> edit Entry<V> {
  @directory.get_or_insert_by(key, () => Box.of(Entry.new(@initial)))
}

// Takes the node's operations on an object as far as they can go.
fn Node.run_line(edit self, key: K, edit effects: Effects<K, V>) {
  proved require @lines.has(key) and effects.completed.is_empty()
  claim @has_taken(
    (old self).line_turn(key, (old self).line_of(key), (old effects).messages),
    key,
    effects,
  )
  claim @line_of(key).is_at_rest() and @lines.has(key) == not @line_of(key).is_unused()
  claim @differs_only_at(key, old self)

  spec whole = line_run(@lines[key], @id, @home_of(key), key)
  edit object = @open_line(key)
  while object.advance() is some(progress) {
    spec rest = line_run(object, @id, @home_of(key), key)

    invariant identical(rest.end, whole.end)
    invariant identical(effects.messages + rest.messages, (old effects).messages + whole.messages)
    invariant identical(effects.completed + rest.completed, whole.completed)
    decreases object.steps_left()

    match progress {
      :completed(id, outcome) => effects.completed.push(Completion { id, key, outcome })
      :asked(request) => effects.send(@id, @home_of(key), key, :request(request))
    }
  }

  if object.is_unused() {
    @lines.swap_remove(key)
    if @lines_peak.should_shrink(@lines.size) { @lines.shrink_to_fit() }
  }
}

// Serves the requests for an object until there are none, or one has to wait for a reply.
fn Node.run_entry(edit self, key: K, edit effects: Effects<K, V>) {
  proved require @directory.has(key)
    and effects.messages.is_empty()
    and effects.completed.is_empty()
  claim @has_taken((old self).entry_turn(key, (old self).entry_of(key)), key, effects)
  claim @entry_of(key).is_at_rest() and @differs_only_at(key, old self)
  claim @directory.has(key) == not may_forget(@entry_of(key))

  spec whole = entry_run(@directory[key], @id, key)
  edit object = @open_entry(key)
  while object.advance() is some(sent) {
    spec rest = entry_run(object, @id, key)

    invariant identical(rest.end, whole.end)
    invariant identical(effects.messages + rest.messages, whole.messages)
    decreases object.steps_left()

    effects.send(@id, sent.to, key, :order(sent.order))
  }

  if object.is_unused() {
    @directory.swap_remove(key)

    // Written objects stay for good, so the directory may never lose most of its entries. It
    // frees its spare room each time a quarter have gone, which keeps an entry of 300 to 600 bytes
    // to about a kilobyte in all, and an empty directory to a few kilobytes.
    if @directory_peak.should_shrink(@directory.size, quarters_left: 3) {
      @directory.shrink_to_fit()
    }
  }
}

fn Effects.send<K: Owned + Copy, V: Owned>(
  edit self,
  from: NodeId,
  to: NodeId,
  key: K,
  take body: Body<V>,
) {
  @messages.push(Message { from, to, key, body })
}

fn Effects.append(edit self, take more: Effects<K, V>) {
  claim identical(@messages, old @messages + more.messages)
  claim identical(@completed, old @completed + more.completed)

  @messages.append(more.messages)
  @completed.append(more.completed)
}
