// A hold that a node has begun and not ended, and how it gathers its objects.
//
// Two rules keep holds from deadlocking. A hold locks nothing until it's the oldest operation on
// every one of its objects, so one that has a lock never waits for its own node. It then locks them
// in ascending order of key, so whoever it waits for is working on a greater key than any it has.

import ./line { Line, Lines, OperationId }

pub type HoldRefusal = no_keys | repeated_key | id_in_use
pub type CommitRefusal = not_held | wrong_value_count
pub type GiveUpRefusal = | no_such_hold

HoldRefusal is Shown {
  fn text(self) -> Text {
    match self {
      :no_keys => "the hold has no keys"
      :repeated_key => "the hold names a key twice"
      :id_in_use => "the node has begun a hold with this id, and hasn't committed it"
    }
  }
}

CommitRefusal is Shown {
  fn text(self) -> Text {
    match self {
      :not_held => "the node has no completed, uncommitted hold with this id"
      :wrong_value_count => "the commit needs one value for each of the hold's keys"
    }
  }
}

GiveUpRefusal is Shown {
  fn text(self) -> Text {
    match self {
      :no_such_hold => "the node has no hold with this id that isn't committed or given up"
    }
  }
}

pub type Hold<K: Key + Owned + Copy> {
  // In the caller's order.
  pub readonly keys: List<K>,
  pub readonly sorted: List<K>,
  // How many of the sorted keys it has found to have no earlier operation, and how many it has
  // locked. It goes on from these, so that its work in all is linear in the number of keys.
  pub readonly reached: Size = 0,
  pub readonly locked: Size = 0,
  pub readonly serial: ProofOnly<Serial>,
}
  claim @keys.size > 0 and @keys.all_distinct(key => key)
  claim @sorted.size == @keys.size and @sorted.all_distinct(key => key)
  claim every key: K { @sorted.has(key) == @keys.has(key) }
  claim @locked <= @reached <= @sorted.size and (@locked == 0 or @reached == @sorted.size)

// Of a node's holds, one that was begun later has a greater number.
pub spec data Serial { number: Int }

pub fn Hold.new<K: Key + Owned + Copy + Ordered>(keys: [K], serial: ProofOnly<Serial>) -> Hold<K>
    fails HoldRefusal {
  claim (fails :no_keys) == keys.is_empty()
  claim (fails :repeated_key) == not keys.all_distinct(key => key)
  claim never (fails :id_in_use)
  claim if succeeds {
    result.keys == keys
      and result.reached == 0
      and result.locked == 0
      and result.is_ascending()
      and result.serial == serial
  }

  if keys.is_empty() { fail :no_keys }
  if Set.of(keys).size != keys.size { fail :repeated_key }
  Hold { keys, sorted: keys.sorted(), serial }
}

pub fn Hold.has_all(self) -> Bool { @locked == @sorted.size }

pub spec fn line_in<K: Key + Owned + Copy, V: Owned + Copy>(lines: Lines<K, V>, key: K) -> Line<V> {
  lines.get(key) else Line.new()
}

pub spec fn Hold.is_ascending<K: Key + Owned + Copy + Ordered>(self) -> Bool {
  every j in 0..@sorted.size {
    every i in 0..j { @sorted[i] < @sorted[j] }
  }
}

pub spec fn Hold.is_same_hold(self, before: Hold<K>) -> Bool {
  identical(@keys, before.keys) and identical(@sorted, before.sorted) and @serial == before.serial
}

// Whether the hold has its place on each of its lines, and they agree on how far it has got.
pub spec fn Hold.fits<K: Key + Owned + Copy, V: Owned + Copy>(
  self,
  id: OperationId,
  lines: Lines<K, V>,
  has_completed: Bool,
) -> Bool {
  every at, key in @sorted {
    object = line_in(lines, key)
    object.hold_ids().has(id)
      and if object.current_hold() == id {
        (object.lock == :completed) == has_completed
          and (at >= @locked or object.lock != :open)
          and (not object.is_claimed() or (@reached == @sorted.size and at <= @locked))
      } else {
        at >= @reached
      }
  }
}

// Whether the hold is behind an earlier operation, is waiting for a grant, or has all its objects.
pub spec fn Hold.is_at_rest<K: Key + Owned + Copy, V: Owned + Copy>(
  self,
  id: OperationId,
  lines: Lines<K, V>,
) -> Bool {
  if @sorted.get(@reached) is some(key) { return line_in(lines, key).current_hold() != id }
  if @sorted.get(@locked) is some(key) { return line_in(lines, key).wait is not none }
  true
}

// Whether a line has at most been locked or asked for.
spec fn has_gathered<V: Owned + Copy>(before: Line<V>, after: Line<V>, has_asked: Bool) -> Bool {
  after.follows(before)
    and (after.lock == :completed) == (before.lock == :completed)
    and (after.wait != before.wait) == has_asked
}

pub spec fn leaves_others<K: Key + Owned + Copy, V: Owned + Copy>(
  id: OperationId,
  before: Lines<K, V>,
  after: Lines<K, V>,
) -> Bool {
  every key: K {
    line_in(before, key).current_hold() == id
      or identical(line_in(after, key), line_in(before, key))
  }
}

// Gathers objects until the hold has them all, or has to wait. Returns the key of one that the
// caller has to ask the home for.
pub fn Hold.advance<K: Key + Owned + Copy, V: Owned + Copy>(
  edit self,
  id: OperationId,
  edit lines: Lines<K, V>,
) -> K? {
  claim @is_same_hold(old self) and (result is none or not @has_all())
  claim if (old self).fits(id, old lines, false) {
    @fits(id, lines, false) and @is_at_rest(id, lines) and leaves_others(id, old lines, lines)
  }

  claim every key: K {
    lines.has(key) == (old lines).has(key)
      and has_gathered(line_in(old lines, key), line_in(lines, key), result == some(key))
  }

  while @reached < @sorted.size {
    invariant if (old self).fits(id, lines, false) { @fits(id, lines, false) }

    if lines.get(@sorted[@reached])?.current_hold() != id { return none }
    @reached += 1
  }

  while @locked < @sorted.size {
    invariant every key: K {
      lines.has(key) == (old lines).has(key)
        and has_gathered(line_in(old lines, key), line_in(lines, key), false)
    }

    invariant if (old self).fits(id, old lines, false) {
      @fits(id, lines, false) and leaves_others(id, old lines, lines)
    }

    edit object = try lines.get(@sorted[@locked])
    if object.gather() { return some(@sorted[@locked]) }
    if object.lock == :open { return none }
    @locked += 1
  }

  none
}
