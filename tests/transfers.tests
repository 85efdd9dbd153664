// Four nodes that all move money among six accounts at once, and count their transfers.

import coherence { NodeId, OperationId }
import random
import ./bank { Bank, new_bank }

const accounts: List<Text> = ["a", "b", "c", "d", "e", "f"]
const counter = "count"
const transfers_per_node = 250

// A hold that hasn't been committed. It has its values once it has completed.
data Begun { node: NodeId, is_transfer: Bool, values: List<Int> = [] }

type Run {
  rng: random.Rng,
  bank: Bank = new_bank(),
  holds: Map<OperationId, Begun> = Map(),
  transfers_left: List<Int> = List.filled(4, transfers_per_node),
  next_id: OperationId = 0,
  completions_due: Int = 0,
  audits: Int = 0,
}

fn Run.begin_something(edit self) {
  node = @rng.below(4)
  id = @next_id
  @next_id += 1
  var shuffled = copy accounts
  @rng.shuffle(edit shuffled)
  match @rng.below(8) {
    0 | 1 => {
      @completions_due += 1
      @bank.handle(@bank.nodes[node].read(id, shuffled[0]))
    }
    2 => {
      @completions_due += 1
      @bank.handle(@bank.nodes[node].evict(id, shuffled[0]))
    }
    _ if @holds.count((_, begun) => begun.node == node) == 3 => {}
    3 => @hold(id, shuffled, Begun { node, is_transfer: false })
    _ if @transfers_left[node] == 0 => {}
    else => {
      @transfers_left[node] -= 1
      @hold(id, [shuffled[0], shuffled[1], counter], Begun { node, is_transfer: true })
    }
  }
}

fn Run.hold(edit self, id: OperationId, keys: [Text], begun: Begun) {
  @completions_due += keys.size
  @holds[id] = begun
  @bank.handle(@bank.nodes[begun.node].hold(id, keys))
}

fn Run.commit_one(edit self) {
  ready = @holds.keys().filter(id => not @holds[id].values.is_empty())
  id = @rng.choice(ready) else return
  Begun { node, is_transfer, values } = @holds.swap_remove(id) else never
  if is_transfer {
    @bank.handle(@bank.nodes[node].commit(id, [values[0] - 10, values[1] + 10, values[2] + 1]))
  } else {
    expect values.sum() == 600
    @audits += 1
    @bank.handle(@bank.nodes[node].commit(id, values))
  }
}

fn Run.step(edit self) {
  match @rng.below(12) {
    0 if @transfers_left.sum() > 0 => @begin_something()
    1 => @commit_one()
    _ if @bank.in_flight.is_empty() => {}
    else => @bank.deliver_at(@rng.below(@bank.in_flight.size))
  }

  for completion in @bank.take_completed() {
    @completions_due -= 1
    if completion.outcome is :held(value) { @holds[completion.id].values.push(value) }
  }
}

fn Run.can_go_on(self) -> Bool {
  not @bank.in_flight.is_empty() or @holds.any((_, begun) => not begun.values.is_empty())
}

test "transfers keep the total, and no update is lost" (seed: u64) {
  set_time_limit(120s)
  var run = Run { rng: random.new(seed) }
  while run.transfers_left.sum() > 0 or run.can_go_on() {
    run.step()
    expect run.completions_due == 0 or run.can_go_on()
  }

  expect run.holds.is_empty() and run.audits > 0
  expect accounts.sum(account => run.bank.fetch(0, account)) == 600
  expect run.bank.fetch(0, counter) == 1100
}
