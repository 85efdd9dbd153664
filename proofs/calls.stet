// What a call of a Node has to do to its object, in terms of that object's Line and Entry.

part of coherence

// A node's two sides of one object, and what a call returned. A node that keeps no line or no entry
// for an object acts as if it had a new one.
internal spec data Turn<K: Owned, V: Owned + Copy> {
  line: Line<V>,
  entry: Entry<V>,
  messages: List<Message<K, V>>,
  completed: List<Completion<K, V>>,
}

internal spec fn Node.line_of(self, key: K) -> Line<V> { @lines.get(key) else Line.new() }

internal spec fn Node.entry_of(self, key: K) -> Entry<V> {
  @directory.get(key) else Entry.new(@initial)
}

internal spec fn Node.home(self, key: K) -> NodeId { @home_of(key) }

// Whether a call that returned `effects` has done to the object just what `turn` says.
internal spec fn Node.has_taken(self, turn: Turn<K, V>, key: K, effects: Effects<K, V>) -> Bool {
  identical(@line_of(key), turn.line)
    and identical(@entry_of(key), turn.entry)
    and identical(effects.messages, turn.messages)
    and identical(effects.completed, turn.completed)
}

// Whether no object has a step left, and the node keeps no line that it has no use for.
internal spec fn Node.is_settled(self) -> Bool {
  every key: K {
    @line_of(key).is_at_rest()
      and @entry_of(key).is_at_rest()
      and @lines.has(key) == not @line_of(key).is_unused()
  }
}

internal spec fn Node.differs_only_at(self, key: K, before: Node<K, V>) -> Bool {
  @id == before.id
    and identical(@home_of, before.home_of)
    and identical(@initial, before.initial)
    and every other: K {
      other == key
        or (identical(@lines.get(other), before.lines.get(other))
          and identical(@directory.get(other), before.directory.get(other)))
    }
}

internal spec fn Node.turn_for_operation(self, key: K, operation: Operation<V>) -> Turn<K, V> {
  var next = @line_of(key)
  next.submit(operation)
  @line_turn(key, next, [])
}

internal spec fn Node.turn_for_message(self, message: Message<K, V>) -> Turn<K, V> fails Refusal {
  key = message.key
  if message.to != @id { fail :wrong_node }
  var next_line = @line_of(key), next_entry = @entry_of(key)
  match message.body {
    :request(request) => {
      if @home(key) != @id { fail :wrong_home }
      next_entry.enqueue(message.from, request)
      @entry_turn(key, next_entry)
    }
    :reply(reply) => {
      if @home(key) != @id { fail :wrong_home }
      next_entry.accept(message.from, reply)
      @entry_turn(key, next_entry)
    }
    :order(order) => {
      response = next_line.obey(order)
      @line_turn(key, next_line, match response {
        :to_home(reply) => [Message { from: @id, to: @home(key), key, body: :reply(reply) }]
        :to_peer(sent) => [Message { from: @id, to: sent.to, key, body: :order(sent.order) }]
        :silence => []
      })
    }
  }
}

spec fn Node.line_turn(self, key: K, start: Line<V>, sent: [Message<K, V>]) -> Turn<K, V> {
  run = line_run(start, @id, @home(key), key)
  Turn {
    line: if run.end.is_unused() { Line.new() } else { run.end },
    entry: @entry_of(key),
    messages: sent + run.messages,
    completed: run.completed,
  }
}

spec fn Node.entry_turn(self, key: K, start: Entry<V>) -> Turn<K, V> {
  run = entry_run(start, @id, key)
  Turn { line: @line_of(key), entry: run.end, messages: run.messages, completed: [] }
}

// Where a side ends up once it has no step left, and all that its steps give.
internal spec data LineRun<K: Owned, V: Owned + Copy> {
  end: Line<V>,
  messages: List<Message<K, V>> = [],
  completed: List<Completion<K, V>> = [],
}

internal spec data EntryRun<K: Owned, V: Owned + Copy> {
  end: Entry<V>,
  messages: List<Message<K, V>> = [],
}

internal spec fn line_run<K: Owned + Copy, V: Owned + Copy>(
  start: Line<V>,
  node: NodeId,
  home: NodeId,
  key: K,
) -> LineRun<K, V> {
  decreases start.steps_left()

  var next = start
  progress = next.advance() else return LineRun { end: start }
  rest = line_run(next, node, home, key)
  match progress {
    :completed(id, outcome) => LineRun {
      ..rest,
      completed: [Completion { id, key, outcome }] + rest.completed,
    }
    :asked(request) => {
      message = Message { from: node, to: home, key, body: :request(request) }
      LineRun { ..rest, messages: [message] + rest.messages }
    }
  }
}

internal spec fn entry_run<K: Owned + Copy, V: Owned + Copy>(
  start: Entry<V>,
  home: NodeId,
  key: K,
) -> EntryRun<K, V> {
  decreases start.steps_left()

  (next, sent) = entry_step(start) else return EntryRun { end: start }
  rest = entry_run(next, home, key)
  message = Message { from: home, to: sent.to, key, body: :order(sent.order) }
  EntryRun { ..rest, messages: [message] + rest.messages }
}

// A spec function can't call `Entry.advance` itself, since that may grow a Set.
internal fn entry_step<V: Owned + Copy>(start: Entry<V>) -> (Entry<V>, messages.Dispatch<V>)? {
  var next = copy start
  sent = try next.advance()
  (next, sent)
}
