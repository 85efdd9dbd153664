// What's true of a node's holds between calls, which is what keeps them from deadlocking.

part of coherence

// Whether the holds and the lines agree, and no hold has a step left.
internal spec fn Node.has_settled_holds(self) -> Bool {
  opaque

  @has_sound_holds() and every id: OperationId { @is_resting(id) }
}

spec fn Node.has_sound_holds(self) -> Bool { @has_fitting_holds() and @has_orderly_lines() }

spec fn Node.has_fitting_holds(self) -> Bool {
  opaque

  every id: OperationId {
    if @holds.get(id) is some(begun) { begun.fits(id, @lines, begun.has_all()) }
  }
}

// Whether each line has only holds of its own object, in the order that they were begun.
spec fn Node.has_orderly_lines(self) -> Bool {
  opaque

  every key: K {
    ids = @line_of(key).hold_ids()
    (every id in ids { @holds.get(id) is some(begun) and begun.sorted.has(key) })
      and @are_in_order(ids)
      and every id in ids { @serial_of(id) >= 0 }
  }
}

spec fn Node.are_in_order(self, ids: [OperationId]) -> Bool {
  every j in 0..ids.size {
    every i in 0..j { @serial_of(ids[i]) < @serial_of(ids[j]) }
  }
}

spec fn Node.is_resting(self, id: OperationId) -> Bool {
  if @holds.get(id) is some(begun) { begun.is_at_rest(id, @lines) } else { true }
}

spec fn Node.serial_of(self, id: OperationId) -> Int {
  if @holds.get(id) is some(begun) { begun.serial.number } else { 0 }
}

spec fn Node.next_serial(self) -> hold.Serial {
  opaque

  claim result.number >= 0 and every id, _ in @holds { @serial_of(id) < result.number }

  hold.Serial { number: 1 + @holds.values().sum(begun => max(begun.serial.number, 0)) }
}

// Whether no hold but this one has been begun or ended since `before`.
internal spec fn Node.has_same_holds(self, before: Node<K, V>, but: OperationId?) -> Bool {
  every id: OperationId {
    but == id or match (@holds.get(id), before.holds.get(id)) {
      (some(now), some(was)) => now.is_same_hold(was)
      (none, none) => true
      else => false
    }
  }
}

// What a turn does to the holds on a line. They keep their places, and only a grant changes how far
// the current one has got.
spec fn keeps_holds<V: Owned + Copy>(before: Line<V>, after: Line<V>) -> Bool {
  after.hold_ids() == before.hold_ids()
    and after.is_claimed() == before.is_claimed()
    and (before.current_hold() is none or after.current_hold() == before.current_hold())
    and (after.lock == before.lock or (before.lock == :open and after.lock == :gathering))
}

// The same for a turn that begins a hold, and one that ends it.
spec fn adds_hold<V: Owned + Copy>(before: Line<V>, after: Line<V>, id: OperationId) -> Bool {
  after.hold_ids() == before.hold_ids() + [id]
    and after.current_hold()
      == (if before.operations.is_empty() { some(id) } else { before.current_hold() })
    and after.lock == before.lock
    and after.wait == before.wait
    and after.is_claimed() == before.is_claimed()
}

spec fn ends_hold<V: Owned + Copy>(before: Line<V>, after: Line<V>, id: OperationId) -> Bool {
  (not before.has_distinct_holds() or after.hold_ids() == line.without_id(before.hold_ids(), id))
    and if before.current_hold() == id {
      not after.is_claimed()
    } else {
      after.current_hold() == before.current_hold()
        and after.lock == before.lock
        and after.wait == before.wait
        and after.is_claimed() == before.is_claimed()
    }
}

spec fn Node.has_added(self, before: Node<K, V>, id: OperationId, keys: [K]) -> Bool {
  every key: K {
    if keys.has(key) {
      adds_hold(before.line_of(key), @line_of(key), id)
    } else {
      identical(@line_of(key), before.line_of(key))
    }
  }
}

spec fn Node.has_ended(self, before: Node<K, V>, id: OperationId, keys: [K]) -> Bool {
  every key: K {
    if keys.has(key) {
      ends_hold(before.line_of(key), @line_of(key), id)
    } else {
      identical(@line_of(key), before.line_of(key))
    }
  }
}

// Whether the holds are settled, except that those which are current on these objects may have
// steps.
spec fn Node.must_resume(self, keys: [K]) -> Bool {
  @has_sound_holds() and every id: OperationId {
    @is_resting(id) or any key in keys { @line_of(key).current_hold() == id }
  }
}

proof fn after_a_turn<K: Key + Owned + Copy, V: Owned + Copy>(
  before: Node<K, V>,
  after: Node<K, V>,
  key: K,
) {
  require after.differs_only_at(key, before)
    and keeps_holds(before.line_of(key), after.line_of(key))
  claim if before.has_settled_holds() { after.must_resume([key]) }

  spec was = before.line_of(key)
  spec now = after.line_of(key)
  claim if before.has_settled_holds()
      and (now.current_hold() is none
        or (was.current_hold() is not none and now.wait == was.wait)) {
    after.has_settled_holds()
  }

  if before.has_settled_holds() {
    prove after.has_fitting_holds()
    prove after.has_orderly_lines()
  }
}

proof fn after_a_hold<K: Key + Owned + Copy, V: Owned + Copy>(
  before: Node<K, V>,
  after: Node<K, V>,
  id: OperationId,
  begun: Hold<K>,
) {
  require before.has_settled_holds() and not before.holds.has(id)
  require identical(after.holds.get(id), some(begun))
    and begun.reached == 0
    and begun.serial == before.next_serial()
  require every other: OperationId {
    other == id or identical(after.holds.get(other), before.holds.get(other))
  }

  require after.has_added(before, id, begun.keys)
  claim after.has_sound_holds()
    and every other: OperationId { other == id or after.is_resting(other) }

  prove every key: K { not before.line_of(key).hold_ids().has(id) }
  prove begun.fits(id, after.lines, false)
  prove after.has_fitting_holds()

  // The earlier holds keep their serials, and the new one comes after them on every line.
  prove every other: OperationId {
    other == id or after.serial_of(other) == before.serial_of(other)
  }

  prove every key: K { before.are_in_order(before.line_of(key).hold_ids()) }
  prove every key: K { after.are_in_order(after.line_of(key).hold_ids()) }
  prove after.has_orderly_lines()
}

proof fn after_an_end<K: Key + Owned + Copy, V: Owned + Copy>(
  before: Node<K, V>,
  after: Node<K, V>,
  id: OperationId,
  keys: [K],
) {
  require before.has_settled_holds()
    and before.holds.has(id)
    and identical(keys, before.holds[id].keys)
  require not after.holds.has(id) and after.has_ended(before, id, keys)
  require every other: OperationId {
    other == id or identical(after.holds.get(other), before.holds.get(other))
  }

  claim after.must_resume(keys)

  prove every key: K { before.line_of(key).has_distinct_holds() } by {
    holds_are_distinct(before, key)
  }

  prove every key: K { not after.line_of(key).hold_ids().has(id) }
  prove every key: K {
    every other: OperationId {
      other == id
        or after.line_of(key).hold_ids().has(other) == before.line_of(key).hold_ids().has(other)
    }
  }

  prove after.has_fitting_holds()
  prove every other: OperationId {
    other == id or after.serial_of(other) == before.serial_of(other)
  }

  prove every key: K { before.are_in_order(before.line_of(key).hold_ids()) }
  prove every key: K { before.are_in_order(after.line_of(key).hold_ids()) } by {
    the_rest_keep_their_order(before, before.line_of(key).hold_ids(), id)
  }

  prove after.has_orderly_lines()
}

proof fn the_rest_keep_their_order<K: Key + Owned + Copy, V: Owned + Copy>(
  node: Node<K, V>,
  ids: [OperationId],
  id: OperationId,
) {
  require node.are_in_order(ids)
  claim node.are_in_order(line.without_id(ids, id))
}

internal proof fn holds_are_distinct<K: Key + Owned + Copy, V: Owned + Copy>(
  node: Node<K, V>,
  key: K,
) {
  require node.has_settled_holds()
  claim node.line_of(key).has_distinct_holds()
}

internal proof fn hold_is_only_on_its_keys(node: Node<Int, Int>, id: OperationId, key: Int) {
  require node.has_settled_holds()
  claim node.keys_of(id).has(key)
    or every operation in node.line_of(key).operations.items() { not operation.is_hold(id) }

  if not node.keys_of(id).has(key) { line.lists_every_hold(node.line_of(key), id) }
}

proof fn after_gathering<K: Key + Owned + Copy, V: Owned + Copy>(
  before: Node<K, V>,
  after: Node<K, V>,
  id: OperationId,
) {
  require before.has_sound_holds() and after.has_same_holds(before, but: none)
  require every other: OperationId {
    other == id or identical(after.holds.get(other), before.holds.get(other))
  }

  require hold.leaves_others(id, before.lines, after.lines)
  require every key: K { after.line_of(key).follows(before.line_of(key)) }
  require after.holds.get(id) is some(begun) and begun.fits(id, after.lines, begun.has_all())
  claim after.has_sound_holds()
  claim every other: OperationId {
    other == id or not before.is_resting(other) or after.is_resting(other)
  }

  prove after.has_fitting_holds()
}

internal spec fn has_ascending_holds(node: Node<Int, Int>) -> Bool {
  every id: OperationId {
    if node.holds.get(id) is some(begun) { begun.is_ascending() }
  }
}

// A node as it is between calls, with no completed hold that has yet to end.
internal spec fn has_no_completed_hold(node: Node<Int, Int>) -> Bool {
  node.is_settled()
    and node.has_settled_holds()
    and has_ascending_holds(node)
    and every id: OperationId { not node.is_holding(id) }
}

// The object that the current hold on this one has to lock next.
internal spec fn wanted_after(node: Node<Int, Int>, key: Int) -> Int? {
  begun = try node.holds.get(try node.line_of(key).current_hold())
  try begun.sorted.get(begun.locked)
}

// A hold has completed on all its objects or on none. It has as soon as the node is the writer of
// them all, and has no earlier operation on any.
internal proof fn hold_completes_as_one(node: Node<Int, Int>, id: OperationId) {
  require node.has_settled_holds()
  claim every key: Int {
    not node.line_of(key).is_held_by(id) or (node.is_holding(id) and node.holds[id].keys.has(key))
  }

  claim if node.holds.get(id) is some(begun) {
    node.is_holding(id) == every key in begun.keys {
      node.line_of(key).current_hold() == id and node.line_of(key).access() == :read_write
    }
  }

  if node.holds.get(id) is some(begun) {
    prove begun.fits(id, node.lines, begun.has_all()) and node.is_resting(id)
    prove begun.keys.has(begun.sorted[0])
    prove node.is_holding(id) == begun.has_all()
    prove begun.reached == begun.sorted.size or begun.keys.has(begun.sorted[begun.reached])
    prove begun.has_all() or begun.keys.has(begun.sorted[begun.locked])
  }
}

internal proof fn lock_waits_for_a_greater_key(node: Node<Int, Int>, key: Int) {
  require has_no_completed_hold(node) and node.line_of(key).lock != :open
  claim wanted_after(node, key) is some(next) and next > key and node.line_of(next).wait is not none

  if node.line_of(key).current_hold() is some(id) {
    prove node.holds.has(id) and node.holds[id].sorted.has(key)
    prove node.holds[id].fits(id, node.lines, node.holds[id].has_all()) and node.is_resting(id)
    prove not node.is_holding(id)
    prove not node.holds[id].has_all()
  }
}

// A hold that isn't waiting for a grant is behind an earlier one, which can't go on forever.
proof fn no_hold_is_left(node: Node<Int, Int>, id: OperationId) {
  require has_no_completed_hold(node) and every key: Int { node.line_of(key).wait is none }
  decreases max(node.serial_of(id), 0)
  claim not node.holds.has(id)

  if node.holds.get(id) is some(begun) {
    prove begun.fits(id, node.lines, begun.has_all()) and node.is_resting(id)
    prove not node.is_holding(id)
    prove not begun.has_all()
    spec blocked = node.line_of(begun.sorted[begun.reached])
    prove blocked.hold_ids().has(id) and blocked.is_at_rest() and blocked.wait is none
    if blocked.current_hold() is some(earlier) {
      prove 0 <= node.serial_of(earlier) < node.serial_of(id)
      no_hold_is_left(node, earlier)
    }
  }
}

internal proof fn no_operation_is_left(node: Node<Int, Int>, key: Int) {
  require has_no_completed_hold(node) and every other: Int { node.line_of(other).wait is none }
  claim node.line_of(key).operations.is_empty()

  if node.line_of(key).current_hold() is some(id) { no_hold_is_left(node, id) }
}
