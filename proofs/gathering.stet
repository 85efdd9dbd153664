// What a call does to each object when holds are involved. The objects that it names take their
// turns first. Then holds go on, which may ask for any of their objects, lock them or complete on
// them.

part of coherence

internal spec fn Node.empty_turn(self, key: K) -> Turn<K, V> {
  Turn { line: @line_of(key), entry: @entry_of(key), messages: [], completed: [] }
}

internal spec fn Node.turn_for_hold(self, id: OperationId, keys: [K], key: K) -> Turn<K, V> {
  if not keys.has(key) { return @empty_turn(key) }
  @turn_for_operation(key, Operation { id, action: :hold })
}

// A hold that's given up has no values.
internal spec fn Node.turn_for_ending(
  self,
  id: OperationId,
  keys: [K],
  values: [V],
  key: K,
) -> Turn<K, V> {
  at = keys.find(key) else return @empty_turn(key)
  @turn_for_leaving(key, id, values.get(at))
}

internal spec fn messages_about<K: Key + Owned + Copy, V: Owned + Copy>(
  all: [Message<K, V>],
  key: K,
) -> [Message<K, V>] {
  all.filter(sent => sent.key == key)
}

internal spec fn completed_on<K: Key + Owned + Copy, V: Owned + Copy>(
  all: [Completion<K, V>],
  key: K,
) -> [Completion<K, V>] {
  all.filter(done => done.key == key)
}

// What a hold's steps send, and complete, as they take a line from `start` to `end`.
internal spec fn hold_messages<K: Key + Owned + Copy, V: Owned + Copy>(
  start: Line<V>,
  end: Line<V>,
  node: NodeId,
  home: NodeId,
  key: K,
) -> [Message<K, V>] {
  if end.wait == start.wait { return [] }
  [Message { from: node, to: home, key, body: :request(:write) }]
}

internal spec fn hold_completions<K: Key + Owned + Copy, V: Owned + Copy>(
  start: Line<V>,
  end: Line<V>,
  key: K,
) -> [Completion<K, V>] {
  if start.lock == :completed or end.lock != :completed { return [] }
  id = end.current_hold() else return []
  :exclusive(value) = end.cached else return []
  [Completion { id, key, outcome: :held(value) }]
}

// Like `has_taken`, for a call whose effects may be about other objects too.
spec fn Node.has_included(self, turn: Turn<K, V>, key: K, effects: Effects<K, V>) -> Bool {
  identical(@line_of(key), turn.line)
    and identical(@entry_of(key), turn.entry)
    and identical(messages_about(effects.messages, key), turn.messages)
    and identical(completed_on(effects.completed, key), turn.completed)
}

// The same, where a hold may have taken some steps after the turn.
internal spec fn Node.has_continued(
  self,
  turn: Turn<K, V>,
  key: K,
  effects: Effects<K, V>,
) -> Bool {
  end = @line_of(key)
  end.follows(turn.line)
    and identical(@entry_of(key), turn.entry)
    and identical(
      messages_about(effects.messages, key),
      turn.messages + hold_messages(turn.line, end, @id, @home(key), key),
    )
    and identical(
      completed_on(effects.completed, key),
      turn.completed + hold_completions(turn.line, end, key),
    )
}

spec fn Node.turn_so_far(self, key: K, effects: Effects<K, V>) -> Turn<K, V> {
  Turn {
    ..@empty_turn(key),
    messages: messages_about(effects.messages, key),
    completed: completed_on(effects.completed, key),
  }
}

// Whether only holds have taken steps since the node was `before`, and its effects were `earlier`.
spec fn Node.has_only_gathered(
  self,
  effects: Effects<K, V>,
  before: Node<K, V>,
  earlier: Effects<K, V>,
) -> Bool {
  @is_same_node(before)
    and @has_same_holds(before, but: none)
    and identical(@directory, before.directory)
    and every key: K {
      @lines.has(key) == before.lines.has(key)
        and @has_continued(before.turn_so_far(key, earlier), key, effects)
    }
}

// Whether a hold has completed on those of these objects that it had locked, and done nothing else.
spec fn has_completed<K: Key + Owned + Copy, V: Owned + Copy>(
  id: OperationId,
  keys: [K],
  before: Lines<K, V>,
  after: Lines<K, V>,
  completed: [Completion<K, V>],
) -> Bool {
  every key: K {
    was = line_in(before, key)
    now = line_in(after, key)
    is_due = keys.has(key) and was.current_hold() == id and was.lock == :gathering
    after.has(key) == before.has(key)
      and (if is_due { now.follows(was) and now.lock == :completed } else { identical(now, was) })
      and now.wait == was.wait
      and identical(completed_on(completed, key), hold_completions(was, now, key))
  }
}

// Whether the node has a hold with this id that has completed, and hasn't ended.
internal spec fn Node.is_holding(self, id: OperationId) -> Bool {
  @holds.get(id) is some(begun) and every key in begun.keys { @line_of(key).is_held_by(id) }
}

internal fn Node.keys_of(self, id: OperationId) -> List<K> {
  begun = @holds.get(id) else return []
  begun.keys
}

proof fn is_all_about<K: Key + Owned + Copy, V: Owned + Copy>(effects: Effects<K, V>, key: K) {
  require every sent in effects.messages { sent.key == key }
  require every done in effects.completed { done.key == key }
  claim identical(messages_about(effects.messages, key), effects.messages)
  claim identical(completed_on(effects.completed, key), effects.completed)
  claim every other: K {
    other == key
      or (messages_about(effects.messages, other).is_empty()
        and completed_on(effects.completed, other).is_empty())
  }
}
