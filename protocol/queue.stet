// A node's operations on one object, oldest first. A hold can leave from any place.
//
// Finding a hold and closing its gap would take longer the more operations there are. So its slot
// just goes stale, and is dropped when it reaches the front. Stale slots are swept out before they
// outnumber the others, which keeps the average cost of a removal constant.

import ./line { Operation, OperationId }
import ./peak { Peak }

// The stamp is the queue's count of removals when the operation joined. It tells a hold that has
// been removed from a later one with the same id.
data Slot<V: Owned> { operation: Operation<V>, stamp: Int }

// The count of removals just after each id's last one.
type Removed = Map<OperationId, Int>

pub type Queue<V: Owned + Copy> {
  slots: Deque<Slot<V>> = Deque(),
  // These two start again at each sweep. Few queues need the map, and it would make every line
  // larger and slower if it weren't boxed.
  removals: Size = 0,
  removed: Box<Removed>? = none,
  peak: Peak = Peak.new(),
}
  claim is_tidy(@slots.items(), @removed, @removals)

fn Slot.is_live<V: Owned + Copy>(self, removed: Box<Removed>?) -> Bool {
  if @operation.action is not :hold { return true }
  count = removed?.get(@operation.id) else return true
  count <= @stamp
}

spec fn is_tidy<V: Owned + Copy>(slots: [Slot<V>], removed: Box<Removed>?, removals: Int) -> Bool {
  opaque

  (slots.is_empty() or slots[0].is_live(removed))
    and is_stamped(slots, removed, removals)
    and 2 * removals <= slots.size
    and (removals == 0) == (removed is none)
}

spec fn is_stamped<V: Owned + Copy>(
  slots: [Slot<V>],
  removed: Box<Removed>?,
  removals: Int,
) -> Bool {
  (every slot in slots { slot.stamp <= removals }) and every id: OperationId {
    if removed?.get(id) is some(count) { count <= removals }
  }
}

pub fn Queue.new() -> Queue<V> {
  claim result.items().is_empty()

  Queue {}
}

pub spec fn Queue.items(self) -> [Operation<V>] {
  opaque

  live_operations(@slots.items(), @removed)
}

spec fn live_operations<V: Owned + Copy>(
  slots: [Slot<V>],
  removed: Box<Removed>?,
) -> [Operation<V>] {
  slots.filter(slot => slot.is_live(removed)).map(slot => slot.operation)
}

pub spec fn without_hold<V: Owned + Copy>(
  operations: [Operation<V>],
  id: OperationId,
) -> [Operation<V>] {
  operations.filter(operation => operation.id != id or operation.action is not :hold)
}

pub fn Queue.is_empty(self) -> Bool {
  claim result == @items().is_empty()

  @slots.is_empty()
}

pub fn Queue.first(self) -> read Operation<V>? {
  claim identical(result, @items().first())

  @slots.first()?.operation
}

pub fn Queue.push(edit self, take operation: Operation<V>) {
  claim identical(@items(), (old self).items() + [old operation])

  @slots.push_back(Slot { operation, stamp: @removals })
}

pub fn Queue.drop_oldest(edit self) {
  claim (old self).items().is_empty() or identical(@items(), (old self).items()[1..])

  @slots.pop_front()
  if @removals > 0 { @removals = tidy(edit @slots, edit @removed, @removals) }
  if @peak.should_shrink(@slots.size) { @slots.shrink_to_fit() }
}

pub fn Queue.remove_hold(edit self, id: OperationId) {
  claim identical(@items(), without_hold((old self).items(), id))

  var removed = @removed.take() else Box.of(Removed())
  removed[id] = @removals + 1
  @removed = removed
  @removals = tidy(edit @slots, edit @removed, @removals + 1)
  if @peak.should_shrink(@slots.size) { @slots.shrink_to_fit() }
}

// Drops the stale slots at the front, and sweeps if that's due. Returns the new count of removals.
fn tidy<V: Owned + Copy>(
  edit slots: Deque<Slot<V>>,
  edit removed: Box<Removed>?,
  removals: Int,
) -> Size {
  require removals > 0

  while slots.first() is some(oldest) and not oldest.is_live(removed) {
    decreases slots.size

    slots.pop_front()
  }

  if removals <= slots.size / 2 { return removals }

  slots.retain(slot => slot.is_live(removed))
  for at in 0..slots.size { slots[at].stamp = 0 }
  removed = none
  0
}
