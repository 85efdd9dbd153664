// What a call of a Node has to do to its object, in terms of that object's Line and Entry.

part of coherence

// A node's two sides of one object, and what a call returned. A node that keeps no line or no entry
// for an object acts as if it had a new one.
internal spec data Turn<K: Owned, V: Owned + Copy> {
  line: Line<V>,
  entry: Entry<V>,
  messages: List<Message<K, V>>,
  completed: List<Completion<K, V>>,
}

internal spec fn Node.line_of(self, key: K) -> Line<V> { line_in(@lines, key) }

internal fn Node.copy_line(self, key: K) -> Line<V> { @lines.get(key) else Line.new() }

internal spec fn Node.entry_of(self, key: K) -> Entry<V> {
  @directory.get(key) else Entry.new(@initial)
}

internal spec fn Node.remembers(self, key: K) -> Bool { @lines.has(key) or @directory.has(key) }

internal spec fn Node.initial_value(self) -> V { @initial }

internal spec fn Node.home(self, key: K) -> NodeId { @home_of(key) }

// Whether a call that returned `effects` has done to the object just what `turn` says.
internal spec fn Node.has_taken(self, turn: Turn<K, V>, key: K, effects: Effects<K, V>) -> Bool {
  identical(@line_of(key), turn.line)
    and identical(@entry_of(key), turn.entry)
    and identical(effects.messages, turn.messages)
    and identical(effects.completed, turn.completed)
}

// Whether no object has a step left, and the node keeps no line or entry that it has no use for.
internal spec fn Node.is_settled(self) -> Bool {
  every key: K {
    @line_of(key).is_at_rest()
      and @entry_of(key).is_at_rest()
      and @lines.has(key) == not @line_of(key).is_unused()
      and @directory.has(key) == not may_forget(@entry_of(key))
      and (@home(key) == @id or not @directory.has(key))
  }
}

internal spec fn Node.is_same_node(self, before: Node<K, V>) -> Bool {
  @id == before.id and identical(@home_of, before.home_of) and identical(@initial, before.initial)
}

internal spec fn Node.differs_only_at(self, key: K, before: Node<K, V>) -> Bool {
  @is_same_node(before) and identical(@holds, before.holds) and every other: K {
    other == key
      or (identical(@lines.get(other), before.lines.get(other))
        and identical(@directory.get(other), before.directory.get(other)))
  }
}

// Whether all that a call returns is about its own object, and its requests and replies go home.
internal spec fn Node.has_addressed(self, key: K, effects: Effects<K, V>) -> Bool {
  (every done in effects.completed { done.key == key }) and every sent in effects.messages {
    sent.from == @id and sent.key == key and (sent.body is :order(_) or sent.to == @home(key))
  }
}

// Requests and replies go to the object's home, and all orders but an owner's two come from it.
internal spec fn fits_home<K: Owned, V: Owned>(message: Message<K, V>, home: NodeId) -> Bool {
  match message.body {
    :request(_) | :reply(_) => message.to == home
    :order(order) => order is :share(_) | :grant_write(_) or message.from == home
  }
}

spec fn Node.is_idle(self, key: K) -> Bool { @line_of(key).operations.is_empty() }

// Whether a call has completed its operation with the node's own copy, and kept that copy.
spec fn Node.has_hit(self, key: K, effects: Effects<K, V>, before: Node<K, V>) -> Bool {
  effects.messages.is_empty() and effects.completed.size == 1 and @access(key) == before.access(key)
}

internal spec fn Node.turn_for_operation(self, key: K, operation: Operation<V>) -> Turn<K, V> {
  @line_turn(key, submitted(@line_of(key), operation), [])
}

internal spec fn Node.turn_for_message(self, message: Message<K, V>) -> Turn<K, V> fails Refusal {
  key = message.key
  if message.to != @id { fail :wrong_node }
  match message.body {
    :request(_) | :reply(_) if @home(key) != @id => fail :wrong_home
    :request(request) => @entry_turn(key, enqueued(@entry_of(key), message.from, request))
    :reply(reply) => @entry_turn(key, accepted(@entry_of(key), message.from, reply))
    :order(_) if not fits_home(message, @home(key)) => fail :unexpected
    :order(order) => @turn_for_order(key, order)
  }
}

spec fn Node.turn_for_order(self, key: K, order: Order<V>) -> Turn<K, V> fails Refusal {
  (next, response) = obeyed(@line_of(key), order)
  @line_turn(key, next, @messages_for(key, response))
}

internal spec fn Node.turn_for_leaving(self, key: K, id: OperationId, committed: V?) -> Turn<K, V> {
  (next, response) = hold_ended(@line_of(key), id, committed)
  @line_turn(key, next, @messages_for(key, response))
}

internal spec fn Node.messages_for(self, key: K, response: line.Response<V>) -> [Message<K, V>] {
  match response {
    :to_home(reply) => [Message { from: @id, to: @home(key), key, body: :reply(reply) }]
    :to_peer(sent) => [Message { from: @id, to: sent.to, key, body: :order(sent.order) }]
    :silence => []
  }
}

internal spec fn Node.line_turn(self, key: K, start: Line<V>, sent: [Message<K, V>]) -> Turn<K, V> {
  run = line_run(start, @id, @home(key), key)
  Turn {
    line: kept(run.end),
    entry: @entry_of(key),
    messages: sent + run.messages,
    completed: run.completed,
  }
}

// A line is only forgotten if it has no copy, no request and no operation.
internal spec fn kept<V: Owned + Copy>(end: Line<V>) -> Line<V> {
  if end.cached is :nothing and end.wait is none and end.operations.is_empty() {
    Line.new()
  } else {
    end
  }
}

// No node has ever been granted the right to write, the home knows of no node that has a copy, and
// no request is waiting or being served.
internal spec fn may_forget<V: Owned + Copy>(object: Entry<V>) -> Bool {
  knows_of_copy = object.state is :owned(_) or object.readers.size + object.unacknowledged.size > 0
  has_request = object.backlog.nodes.size > 0 or object.state is not :shared(_) | :owned(_)
  not object.has_granted_write and not knows_of_copy and not has_request
}

internal spec fn kept_entry<V: Owned + Copy>(end: Entry<V>, initial: V) -> Entry<V> {
  if may_forget(end) { Entry.new(initial) } else { end }
}

internal spec fn Node.entry_turn(self, key: K, start: Entry<V>) -> Turn<K, V> {
  run = entry_run(start, @id, key)
  Turn {
    line: @line_of(key),
    entry: kept_entry(run.end, @initial),
    messages: run.messages,
    completed: [],
  }
}

// Where a side ends up once it has no step left, and all that its steps give.
internal spec data LineRun<K: Owned, V: Owned + Copy> {
  end: Line<V>,
  messages: List<Message<K, V>> = [],
  completed: List<Completion<K, V>> = [],
}

internal spec data EntryRun<K: Owned, V: Owned + Copy> {
  end: Entry<V>,
  messages: List<Message<K, V>> = [],
}

internal spec fn line_run<K: Key + Owned + Copy, V: Owned + Copy>(
  start: Line<V>,
  node: NodeId,
  home: NodeId,
  key: K,
) -> LineRun<K, V> {
  decreases start.steps_left()
  claim every sent in result.messages {
    sent.from == node and sent.to == home and sent.key == key and sent.body is :request(_)
  }

  claim every done in result.completed { done.key == key }
  claim result.end.lock == start.lock and result.end.deferred == start.deferred
  claim result.end.is_abandoned == start.is_abandoned
  claim result.end.hold_ids() == start.hold_ids() and result.end.is_claimed() == start.is_claimed()
  claim if start.is_at_rest() { identical(result.end, start) }

  (next, progress) = line_step(start) else return LineRun { end: start }
  rest = line_run(next, node, home, key)
  match progress {
    :completed(id, outcome) => LineRun {
      ..rest,
      completed: [Completion { id, key, outcome }] + rest.completed,
    }
    :asked(request) => {
      message = Message { from: node, to: home, key, body: :request(request) }
      LineRun { ..rest, messages: [message] + rest.messages }
    }
  }
}

internal spec fn entry_run<K: Key + Owned + Copy, V: Owned + Copy>(
  start: Entry<V>,
  home: NodeId,
  key: K,
) -> EntryRun<K, V> {
  decreases start.steps_left()
  claim every sent in result.messages {
    sent.from == home and sent.key == key and sent.body is :order(_)
  }

  claim if start.has_granted_write { result.end.has_granted_write }

  (next, sent) = entry_step(start) else return EntryRun { end: start }
  rest = entry_run(next, home, key)
  message = Message { from: home, to: sent.to, key, body: :order(sent.order) }
  EntryRun { ..rest, messages: [message] + rest.messages }
}

// The rest call the real steps on copies, since a spec function can't assume that an edit returns.

internal fn submitted<V: Owned + Copy>(start: Line<V>, operation: Operation<V>) -> Line<V> {
  var next = copy start
  next.submit(operation)
  next
}

internal fn obeyed<V: Owned + Copy>(
  start: Line<V>,
  order: Order<V>,
) -> (Line<V>, line.Response<V>) {
  var next = copy start
  response = next.obey(order)
  (next, response)
}

internal fn hold_ended<V: Owned + Copy>(
  start: Line<V>,
  id: OperationId,
  committed: V?,
) -> (Line<V>, line.Response<V>) {
  var next = copy start
  response = next.end_hold(id, committed)
  (next, response)
}

internal fn enqueued<V: Owned + Copy>(
  start: Entry<V>,
  from: NodeId,
  request: Request<V>,
) -> Entry<V> {
  var next = copy start
  next.enqueue(from, request)
  next
}

internal fn accepted<V: Owned + Copy>(start: Entry<V>, from: NodeId, reply: Reply<V>) -> Entry<V> {
  var next = copy start
  next.accept(from, reply)
  next
}

internal fn line_step<V: Owned + Copy>(start: Line<V>) -> (Line<V>, line.Progress<V>)? {
  var next = copy start
  progress = try next.advance()
  (next, progress)
}

internal fn entry_step<V: Owned + Copy>(start: Entry<V>) -> (Entry<V>, messages.Dispatch<V>)? {
  var next = copy start
  sent = try next.advance()
  (next, sent)
}
