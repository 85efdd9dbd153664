import random

test "a queue acts like a plain list, and never has more stale slots than others" (seed: u64) {
  var rng = random.new(seed), queue = Queue<Int>.new(), plain = List<Operation<Int>>()

  // With few ids, they're used again while their stale slots are still there.
  ids = [2, 10, 100][rng.below(3)]
  percent_pushes = 40 + rng.below(40)
  for serial in 0..500 {
    id = rng.below(ids)
    hold = Operation<Int> { id, action: :hold }
    if rng.below(100) < percent_pushes {
      operation = if plain.has(hold) or rng.below(4) == 0 {
        Operation { id, action: :write(Box.of(serial)) }
      } else {
        hold
      }

      queue.push(operation)
      plain.push(operation)
    } else if rng.below(3) > 0 {
      queue.remove_hold(id)
      plain.retain(operation => operation != hold)
    } else if not plain.is_empty() {
      queue.drop_oldest()
      plain.remove(0)
    }

    expect queue.first() == plain.first() and queue.is_empty() == plain.is_empty()
    expect queue.slots.size <= 2 * plain.size and (queue.removed?.size else 0) <= plain.size
  }

  for operation in plain {
    expect queue.first() == operation
    queue.drop_oldest()
  }

  expect queue.is_empty()
}
