// A line whose hold 1 has been granted the value 100.
fn gathered_line() -> Line<Int> {
  var line = Line<Int>.new()
  line.submit(Operation { id: 1, action: :hold })
  expect line.advance() is none
  expect line.gather()
  expect not line.gather()
  expect line.complete_hold(1) is none
  expect line.obey(:grant_write(100)) == :to_home(:received)
  line
}

test "a hold completes once, and later operations wait for its commit" {
  var line = gathered_line()
  line.submit(Operation { id: 2, action: :read })
  expect not line.is_held_by(1)
  expect line.complete_hold(1) == 100
  expect line.complete_hold(1) is none
  expect line.is_held_by(1) and not line.is_held_by(2)
  expect line.advance() is none
  expect line.end_hold(1, committed: 101) == :silence
  expect line.advance() == :completed(2, :read(101))
}

test "a recall of a locked object is answered by the commit, and a second one is refused" {
  var line = gathered_line()
  (recall, answer, left) = each(
    (Order<Int>.forward_read(2), Order<Int>.share(101), Access.read_only),
    (Order<Int>.forward_write(2), Order<Int>.grant_write(101), Access.no_access),
  )

  expect line.obey(recall) == :silence
  expect line.obey(:forward_write(3)) fails :unexpected
  expect line.complete_hold(1) == 100
  expect line.end_hold(1, committed: 101) == :to_peer(Dispatch { to: 2, order: answer })
  expect line.access() == left
}

test "giving up a hold answers the recall that waited for it, with the value unchanged" {
  var line = gathered_line()
  expect line.obey(:forward_write(2)) == :silence
  if each(false, true) { expect line.complete_hold(1) == 100 }
  expect line.end_hold(1, committed: none) == :to_peer(Dispatch { to: 2, order: :grant_write(100) })
  expect line.is_unused()
}

test "giving up a later hold leaves the lock and the recall alone" {
  var line = gathered_line()
  line.submit(Operation { id: 2, action: :hold })
  expect line.obey(:forward_write(2)) == :silence
  expect line.end_hold(2, committed: none) == :silence
  expect line.complete_hold(1) == 100
  expect line.end_hold(1, committed: 101) is :to_peer(_)
  expect line.is_unused()
}

test "an abandoned request isn't sent again, and its grant locks nothing" {
  var line = Line<Int>.new()
  line.submit(Operation { id: 1, action: :hold })
  expect line.gather()
  expect line.end_hold(1, committed: none) == :silence
  expect not line.is_unused()

  line.submit(Operation { id: 1, action: :hold })
  expect not line.gather()
  expect line.obey(:grant_write(100)) == :to_home(:received)
  expect line.lock == :open and line.access() == :read_write
  expect not line.gather()
  expect line.complete_hold(1) == 100
}
