// A Node's steps for a hold, each of which spans several objects.
//
// Every hold and line that's looked up here is there, as proofs/holds.stet shows. The lookups don't
// panic, since an importer that says `must not panic` would have to prove all of that again.

part of coherence

// Gives a hold its place on each of its objects.
fn Node.submit_all(edit self, id: OperationId, keys: [K]) -> Effects<K, V> {
  proved require keys.all_distinct(key => key)
  claim @is_same_node(old self) and identical(@holds, old @holds)
  claim if (old self).is_settled() { @is_settled() }
  claim every key: K {
    @has_included((old self).turn_for_hold(id, keys, key), key, result)
  }

  claim if (old self).is_settled() { @has_added(old self, id, keys) }

  var effects = Effects<K, V> {}
  for at, next in keys {
    invariant @is_same_node(old self) and identical(@holds, old @holds)
    invariant if (old self).is_settled() { @is_settled() }
    invariant every key: K {
      @has_included((old self).turn_for_hold(id, keys[..at], key), key, effects)
    }

    invariant if (old self).is_settled() { @has_added(old self, id, keys[..at]) }

    more = @submit(next, Operation { id, action: :hold })
    proof is_all_about(more, next)
    effects.append(more)
  }

  effects
}

// Ends a hold, and lets whatever was behind it go on. A commit has a value for each key, and giving
// up has no values. Returns none if there's no such hold.
fn Node.end_hold(edit self, id: OperationId, take values: List<V>) -> Effects<K, V>? {
  claim (result is none) == not (old @holds).has(id)
  claim if result is some(effects) {
    every key: K {
      @has_continued(
        (old self).turn_for_ending(id, (old self).keys_of(id), values, key),
        key,
        effects,
      )
    }
  } else {
    identical(self, old self)
  }

  claim @is_same_node(old self) and @has_same_holds(old self, but: id) and not @holds.has(id)
  claim if (old self).is_settled() { @is_settled() }
  claim if (old self).is_settled() and (old self).has_settled_holds() { @has_settled_holds() }

  ended = try @holds.swap_remove(id)
  if @holds_peak.should_shrink(@holds.size) { @holds.shrink_to_fit() }

  var effects = @leave_all(id, ended.keys, values)
  prove if (old self).is_settled() and (old self).has_settled_holds() {
    @must_resume(ended.keys)
  } by {
    after_an_end(old self, self, id, ended.keys)
  }

  @resume_holds(ended.keys, edit effects)
  effects
}

// Takes away a hold's place on each of its objects, and writes any values.
fn Node.leave_all(edit self, id: OperationId, keys: [K], take values: List<V>) -> Effects<K, V> {
  proved require keys.all_distinct(key => key)
  claim @is_same_node(old self) and identical(@holds, old @holds)
  claim if (old self).is_settled() { @is_settled() }
  claim every key: K {
    @has_included((old self).turn_for_ending(id, keys, old values, key), key, result)
  }

  claim if (old self).is_settled() { @has_ended(old self, id, keys) }

  // Each value is then popped in its turn, which doesn't copy it.
  values.reverse()
  var effects = Effects<K, V> {}
  for at, next in keys {
    invariant values.size == max((old values).size - at, 0)
      and every i, value in values { identical(value, (old values)[(old values).size - 1 - i]) }

    invariant @is_same_node(old self) and identical(@holds, old @holds)
    invariant if (old self).is_settled() { @is_settled() }
    invariant every key: K {
      @has_included((old self).turn_for_ending(id, keys[..at], old values, key), key, effects)
    }

    invariant if (old self).is_settled() { @has_ended(old self, id, keys[..at]) }

    more = @leave(next, id, values.pop())
    proof is_all_about(more, next)
    effects.append(more)
  }

  effects
}

fn Node.leave(edit self, key: K, id: OperationId, take committed: V?) -> Effects<K, V> {
  claim @has_taken((old self).turn_for_leaving(key, id, committed), key, result)
  claim @has_addressed(key, result) and @differs_only_at(key, old self)
  claim if (old self).is_settled() { @is_settled() }
  claim if (old self).is_settled() { ends_hold((old self).line_of(key), @line_of(key), id) }

  response = @open_line(key).end_hold(id, committed)
  @respond(key, response)
}

fn Node.resume_holds(edit self, keys: [K], edit effects: Effects<K, V>) {
  claim @has_only_gathered(effects, old self, old effects)
  claim if (old self).must_resume(keys) { @has_settled_holds() }

  for at, key in keys {
    invariant @has_only_gathered(effects, old self, old effects)
    invariant if (old self).must_resume(keys) { @must_resume(keys[at..]) }

    @resume_hold(key, edit effects)
  }
}

// Lets a hold go on, if one is now the oldest operation on an object.
fn Node.resume_hold(edit self, key: K, edit effects: Effects<K, V>) {
  claim @has_only_gathered(effects, old self, old effects)
  claim if (old self).is_settled() { @is_settled() }
  claim if (old self).line_of(key).current_hold() is none {
    identical(self, old self) and identical(effects, old effects)
  }

  claim if (old self).has_sound_holds() {
    @has_sound_holds() and every id: OperationId {
      if (old self).is_resting(id) or @line_of(key).current_hold() == id { @is_resting(id) }
    }
  }

  // This saves a program without holds from looking the key up again.
  if @holds.is_empty() { return }
  if @lines.get(key)?.current_hold() is some(id) { @run_hold(id, edit effects) }
}

// Takes a hold as far as it can go, unless it has already completed.
fn Node.run_hold(edit self, id: OperationId, edit effects: Effects<K, V>) {
  claim @has_only_gathered(effects, old self, old effects)
  claim if (old self).has_sound_holds() {
    @has_sound_holds() and every other: OperationId {
      if (old self).is_resting(other) or other == id { @is_resting(other) }
    }
  }

  edit running = @holds.get(id) else return
  if running.has_all() { return }
  if running.advance(id, edit @lines) is some(key) {
    effects.send(@id, @home_of(key), key, :request(:write))
  } else if running.has_all() {
    effects.completed.append(complete_all(id, running.keys, edit @lines))
  }

  prove if (old self).has_sound_holds() {
    @has_sound_holds() and every other: OperationId {
      other == id or not (old self).is_resting(other) or @is_resting(other)
    }
  } by {
    after_gathering(old self, self, id)
  }
}

fn complete_all<K: Key + Owned + Copy, V: Owned + Copy>(
  id: OperationId,
  keys: [K],
  edit lines: Lines<K, V>,
) -> List<Completion<K, V>> {
  claim has_completed(id, keys, old lines, lines, result)

  var completed = List<Completion<K, V>>()
  for at, key in keys {
    invariant has_completed(id, keys[..at], old lines, lines, completed)

    if edit lines.get(key) is some(object) and object.complete_hold(id) is some(value) {
      completed.push(Completion { id, key, outcome: :held(value) })
    }
  }

  completed
}
