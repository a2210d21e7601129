// Ties and debts are exact while the same groups have shared a core since its first tick.
import coresched { GroupId, Machine, Scheduler, Task, TaskId }
import ./helpers { a, b, c, hold, play_stops, streaks, task, weighted }

// Adds a group, and a task of the same number.
fn join(edit scheduler: Scheduler, number: Int, weight: Int = 1, stop_ticks: Size = 0) {
  scheduler.add_group(GroupId(number), u32(weight))
  scheduler.enqueue(Task { id: TaskId(number), group: GroupId(number), stop_ticks })
}

test "a newcomer goes last when every group has had a tick" {
  groups = each(16, 17, 18)
  var scheduler = Scheduler(Machine {})
  for number in 1..=groups { join(edit scheduler, number) }
  _ = streaks(edit scheduler, groups)
  join(edit scheduler, groups + 1)
  for number in 1..=groups + 1 { expect hold(edit scheduler) == GroupId(number) }
}

test "a newcomer goes last when weights of 8 and 9 have had their shares" {
  var scheduler = weighted(Machine {}, [8, 9], [task("a1"), task("b1")])
  _ = streaks(edit scheduler, 17)
  join(edit scheduler, 3)
  expect streaks(edit scheduler, 3) == [(a, 1), (b, 1), (c, 1)]
}

test "a handover doesn't wait for a group that has had exactly its share" {
  var scheduler = Scheduler(Machine {})
  for number in 1..=16 { join(edit scheduler, number) }
  join(edit scheduler, 17, stop_ticks: 3)
  _ = streaks(edit scheduler, 17)
  scheduler.hand_over(TaskId(17), a)
  expect play_stops(edit scheduler, 4) == ["(a7)", "(a7)", "(a7)", "b2"]
  expect (scheduler.account(a)?.ran, scheduler.account(GroupId(17))?.ran) == (4, 1)
}

test "a tie between weights of 1 and 17 goes to the group that was added first" {
  var scheduler = weighted(Machine {}, [1, 17], [task("a1"), task("b1")])
  expect streaks(edit scheduler, 20) == [(a, 1), (b, 17), (a, 1), (b, 1)]
}
