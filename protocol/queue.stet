// A node's operations on one object, oldest first. A hold can leave from any place.
//
// Finding a hold and closing its gap would take longer the more operations there are. So its slot
// just goes stale, and is dropped when it reaches the front. Stale slots are swept out before they
// outnumber the others, which keeps the average cost of a removal constant.

import ./line { Operation, OperationId }
import ./peak { Peak }

// The stamp is the queue's count of removals when the operation joined. It tells a hold that has
// been removed from a later one with the same id.
data Slot<V: Owned> { operation: Operation<V>, stamp: Int }

// The count of removals just after each id's last one.
type Removed = Map<OperationId, Int>

pub type Queue<V: Owned + Copy> {
  slots: Deque<Slot<V>> = Deque(),
  // These two start again at each sweep. Few queues need the map, and it would make every line
  // larger and slower if it weren't boxed.
  removals: Size = 0,
  removed: Box<Removed>? = none,
  peak: Peak = Peak.new(),
}
  claim is_tidy(@slots.items(), @removed, @removals)

fn Slot.is_live<V: Owned + Copy>(self, removed: Box<Removed>?) -> Bool {
  if @operation.action is not :hold { return true }
  count = removed?.get(@operation.id) else return true
  count <= @stamp
}

spec fn is_tidy<V: Owned + Copy>(slots: [Slot<V>], removed: Box<Removed>?, removals: Int) -> Bool {
  opaque

  (slots.is_empty() or slots[0].is_live(removed))
    and is_stamped(slots, removed, removals)
    and 2 * removals <= slots.size
    and (removals == 0) == (removed is none)
}

spec fn is_stamped<V: Owned + Copy>(
  slots: [Slot<V>],
  removed: Box<Removed>?,
  removals: Int,
) -> Bool {
  (every slot in slots { slot.stamp <= removals }) and every id: OperationId {
    if removed?.get(id) is some(count) { count <= removals }
  }
}

pub fn Queue.new() -> Queue<V> {
  claim result.items().is_empty()

  Queue {}
}

pub spec fn Queue.items(self) -> [Operation<V>] {
  opaque

  live_operations(@slots.items(), @removed)
}

spec fn live_operations<V: Owned + Copy>(
  slots: [Slot<V>],
  removed: Box<Removed>?,
) -> [Operation<V>] {
  slots.filter(slot => slot.is_live(removed)).map(slot => slot.operation)
}

pub spec fn without_hold<V: Owned + Copy>(
  operations: [Operation<V>],
  id: OperationId,
) -> [Operation<V>] {
  operations.filter(operation => not operation.is_hold(id))
}

pub fn Queue.is_empty(self) -> Bool {
  claim result == @items().is_empty()

  @slots.is_empty()
}

pub fn Queue.first(self) -> read Operation<V>? {
  claim identical(result, @items().first())

  @slots.first()?.operation
}

pub fn Queue.push(edit self, take operation: Operation<V>) {
  claim identical(@items(), (old self).items() + [old operation])

  @slots.push_back(Slot { operation, stamp: @removals })
}

pub fn Queue.drop_oldest(edit self) {
  claim terminates
  claim never panics
  claim (old self).items().is_empty() or identical(@items(), (old self).items()[1..])

  @slots.pop_front()
  if @removals > 0 { @removals = tidy(edit @slots, edit @removed, @removals) }
  if @peak.should_shrink(@slots.size) { @slots.shrink_to_fit() }
}

pub fn Queue.remove_hold(edit self, id: OperationId) {
  claim terminates
  claim never panics
  claim identical(@items(), without_hold((old self).items(), id))

  var removed = @removed.take() else Box.of(Removed())
  removed[id] = @removals + 1
  @removed = removed
  proof only_the_hold_goes(@slots.items(), old @removed, @removed, id)
  @removals = tidy(edit @slots, edit @removed, @removals + 1)
  if @peak.should_shrink(@slots.size) { @slots.shrink_to_fit() }
}

// Drops the stale slots at the front, and sweeps if that's due. Returns the new count of removals.
fn tidy<V: Owned + Copy>(
  edit slots: Deque<Slot<V>>,
  edit removed: Box<Removed>?,
  removals: Int,
) -> Size {
  require removals > 0
  claim terminates
  claim never panics
  claim if (old removed) is not none and is_stamped((old slots).items(), old removed, removals) {
    is_tidy(slots.items(), removed, result)
  }

  spec live = live_operations((old slots).items(), old removed)
  claim identical(live_operations(slots.items(), removed), live)

  while slots.first() is some(oldest) and not oldest.is_live(removed) {
    invariant identical(live_operations(slots.items(), removed), live)
    invariant if is_stamped((old slots).items(), removed, removals) {
      is_stamped(slots.items(), removed, removals)
    }

    decreases slots.size

    proof splits_at_front(slots.items(), removed)
    slots.pop_front()
  }

  if removals <= slots.size / 2 { return removals }

  slots.retain(slot => slot.is_live(removed))
  for at in 0..slots.size {
    invariant every i, slot in slots.items() {
      identical(slot.operation, live[i]) and (i >= at or slot.stamp == 0)
    }

    slots[at].stamp = 0
  }

  removed = none
  proof all_are_live(slots.items())
  0
}

proof fn splits_at_front<V: Owned + Copy>(slots: [Slot<V>], removed: Box<Removed>?) {
  claim if slots.first() is some(oldest) {
    rest = live_operations(slots[1..], removed)
    identical(
      live_operations(slots, removed),
      if oldest.is_live(removed) { [oldest.operation] + rest } else { rest },
    )
  }
}

proof fn all_are_live<V: Owned + Copy>(slots: [Slot<V>]) {
  claim identical(live_operations(slots, none), slots.map(slot => slot.operation))
}

proof fn only_the_hold_goes<V: Owned + Copy>(
  slots: [Slot<V>],
  before: Box<Removed>?,
  after: Box<Removed>?,
  id: OperationId,
) {
  require every slot in slots {
    slot.is_live(after) == (slot.is_live(before) and not slot.operation.is_hold(id))
  }

  decreases slots.size
  claim identical(live_operations(slots, after), without_hold(live_operations(slots, before), id))

  if slots.size > 0 {
    only_the_hold_goes(slots[1..], before, after, id)

    // Both sides are then the first slot's share, followed by that of the rest.
    splits_at_front(slots, before)
    splits_at_front(slots, after)  // The claim's left side.
  }
}
