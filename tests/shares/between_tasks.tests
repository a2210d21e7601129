// What a group is still owed when one of its tasks follows another.
import coresched { Machine }
import ../helpers { a, b, dequeue, hold, overstayed, slow, start, streaks, task }

test "a group keeps what it's owed if its next task comes before the next tick" {
  is_overlapped = each(false, true)
  var scheduler = overstayed(20)
  if not is_overlapped { dequeue(edit scheduler, ["b1"]) }
  scheduler.enqueue(task("b2"))
  if is_overlapped { dequeue(edit scheduler, ["b1"]) }
  expect streaks(edit scheduler, 22) == [(b, 21), (a, 1)]
}

test "a group loses what it's owed if a tick passes between its tasks" {
  var scheduler = overstayed(20)
  dequeue(edit scheduler, ["b1"])
  _ = scheduler.tick()
  scheduler.enqueue(task("b2"))
  expect streaks(edit scheduler, 30) == [(a, 20), (b, 10)]

  // It's repaid for the turn that it has just waited through, and not for the one before.
  expect streaks(edit scheduler, 11) == [(b, 10), (a, 1)]
}

test "a tick in which the core is vacant costs a group what it's owed too" {
  has_gap = each(false, true)
  var scheduler = overstayed(20)
  dequeue(edit scheduler, ["a1", "b1"])
  if has_gap { expect scheduler.tick()[0].phase is :vacant }
  for name in ["a2", "b2"] { scheduler.enqueue(task(name)) }
  expect streaks(edit scheduler, 22)[0] == (b, if has_gap { 11 } else { 21 })
}

test "a group of short tasks holds half a core beside an equal one that overstays" {
  var scheduler = start(Machine {}, [slow("a1", 20), task("b1")]), held = 0
  for _ in 0..4200 {
    if hold(edit scheduler) != b { continue }
    held += 1
    if held % 5 == 0 {
      dequeue(edit scheduler, ["b1"])
      scheduler.enqueue(task("b1"))
    }
  }

  expect held == 2100
}

test "a turn ends with a group's last task, even if the next comes before the next tick" {
  var scheduler = start(Machine { slice_ticks: 9 }, [task("a1"), task("b1")])
  expect hold(edit scheduler) == a
  dequeue(edit scheduler, ["a1"])
  scheduler.enqueue(task("a2"))
  expect hold(edit scheduler) == b
}
