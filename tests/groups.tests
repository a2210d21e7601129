// Removing a group, and adding its id again.
import coresched { Account, Machine, Scheduler, Task, TaskId, Weight }
import ./helpers {
  a, account, b, dequeue, hold, join, overstayed, play, slow, start, streaks, task,
}

test "a group is removed, with its final account, once it has no tasks" {
  var scheduler = start(Machine {}, [task("a1"), task("b1")])
  _ = play(edit scheduler, 1)
  expect scheduler.remove_group(a) fails :busy_group(_)
  dequeue(edit scheduler, ["a1"])
  expect scheduler.remove_group(a) == Account { ran: 1, unpaired_idle: 1 }
  expect scheduler.remove_group(a) fails :unknown_group(_)
  expect scheduler.enqueue(task("a1")) fails :unknown_group(_)
  expect play(edit scheduler, 1) == ["b1 --"]
}

test "a group that's removed in debt is unknown at once" {
  var scheduler = overstayed(100)
  dequeue(edit scheduler, ["a1"])
  expect scheduler.remove_group(a) == Account { ran: 101, unpaired_idle: 1, changeover_idle: 100 }
  for _ in 0..2 {
    expect scheduler.account(a) is none
    expect scheduler.remove_group(a) fails :unknown_group(_)
    expect scheduler.enqueue(task("a1")) fails :unknown_group(_)
    expect hold(edit scheduler) == b
  }
}

test "a new group with an old id is a stranger, so the core is flushed for it" {
  var scheduler = start(Machine { flush_ticks: 1 }, [task("a1")])
  _ = play(edit scheduler, 3)
  dequeue(edit scheduler, ["a1"])
  _ = scheduler.remove_group(a)
  scheduler.add_group(a)
  scheduler.enqueue(task("a1"))
  expect play(edit scheduler, 2) == ["!a --", "a1 --"]
  expect account(scheduler, a) == Account { ran: 1, changeover_idle: 1 }
}

test "a group that's added again owes the same ticks, and pays them out of its new share" {
  (weight, wait) = each((1, 22), (3, 15))
  var scheduler = overstayed(20)
  add_again(edit scheduler, task("a1"), u32(weight))
  expect account(scheduler, a) == Account {}
  expect streaks(edit scheduler, wait + 1) == [(b, wait), (a, 1)]
}

test "a group that's added again only owes what has yet to be paid" {
  var scheduler = overstayed(20)
  dequeue(edit scheduler, ["a1"])
  _ = scheduler.remove_group(a)

  // Of the 10.5 ticks that a owes, it pays 2 while it's removed, and 3 at its new weight.
  _ = play(edit scheduler, 4)
  scheduler.add_group(a, weight: 3)
  _ = play(edit scheduler, 4)
  _ = scheduler.remove_group(a)
  scheduler.add_group(a)
  scheduler.enqueue(task("a1"))
  expect streaks(edit scheduler, 13) == [(b, 12), (a, 1)]
}

test "a debt is neither shed nor overflowed by the most extreme weights" {
  var scheduler = overstayed(1000)
  for weight in [u32.max_value(), 7, u32.max_value() - 1, 1] {
    add_again(edit scheduler, task("a1"), weight)
  }

  expect streaks(edit scheduler, 1003) == [(b, 1002), (a, 1)]
}

test "writing off a long debt to a crowd of the heaviest groups overflows nothing" {
  (crowd, stop_ticks) = (100_000, 600_000)
  var scheduler = start(Machine {}, [slow("a1", stop_ticks)])
  for number in 100..100 + crowd { join(edit scheduler, number, u32.max_value()) }

  expect streaks(edit scheduler, 1 + stop_ticks) == [(a, 1 + stop_ticks)]
  for number in 100..100 + crowd { scheduler.dequeue(TaskId(number)) }
  expect hold(edit scheduler) == a
  scheduler.enqueue(task("b1"))
  expect hold(edit scheduler) == a
}

test "a group that's added again inherits no credit" {
  var scheduler = overstayed(20)
  add_again(edit scheduler, task("b1"), 1)
  expect streaks(edit scheduler, 12) == [(b, 11), (a, 1)]
}

// Takes out a group's only task, removes the group, and puts both back.
fn add_again(edit scheduler: Scheduler, queued: Task, weight: Weight) {
  scheduler.dequeue(queued.id)
  _ = scheduler.remove_group(queued.group)
  scheduler.add_group(queued.group, weight)
  scheduler.enqueue(queued)
}
