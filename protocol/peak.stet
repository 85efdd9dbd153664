// A collection keeps the room that it needed at its largest. Left alone, every object would go on
// costing what it did at its busiest, so each collection that can shrink has a Peak beside it.

// The most items that a removal has left in a collection since its spare room was last freed.
pub type Peak { size: Int = 0 }

pub type Quarters = Int where 1 <= it <= 3

pub fn Peak.new() -> Peak { Peak {} }

// Takes note of the size after a removal, and says whether to free the spare room. Waiting until
// only a share of the items is left keeps the average cost of a removal constant.
pub fn Peak.should_shrink(edit self, size: Int, quarters_left: Quarters = 1) -> Bool {
  has_fallen = size < @size / 4 * quarters_left
  if has_fallen or size > @size { @size = size }
  has_fallen
}
