// Which ticks show a task as stopping.
import coresched { Machine, Scheduler }
import ./helpers { b, id, play_stops, slow, start, task }

fn slow_and_alone() -> Scheduler { start(Machine { slice_ticks: 4 }, [slow("a1", 4)]) }

test "a task is shown as stopping before a stranger gets its thread, even with no drain" {
  var scheduler = slow_and_alone()
  expect play_stops(edit scheduler, 6) == ["a1", "a1", "a1", "a1", "(a1)", "(a1)"]
  scheduler.enqueue(task("b1"))
  expect play_stops(edit scheduler, 3) == ["(a1)", "(a1)", "b1"]
}

test "a task that has stopped starts afresh if its group has the next turn" {
  var scheduler = slow_and_alone()
  for shown in ["a1", "(a1)", "a1", "(a1)"] {
    expect play_stops(edit scheduler, 4).all(line => line == shown)
  }
}

test "a task is shown as stopping while its handover waits, and its friend isn't" {
  tasks = [slow("a1", 2), task("a2")]
  var scheduler = start(Machine { slice_ticks: 4 }, tasks)
  expect play_stops(edit scheduler, 1) == ["a1 a2"]
  scheduler.hand_over(id("a1"), b)
  expect play_stops(edit scheduler, 4) == ["(a1) a2", "(a1) a2", "a2", "b1"]
}

test "a task is shown as stopping under its new group if its handover doesn't wait" {
  var scheduler = slow_and_alone()
  _ = scheduler.tick()
  scheduler.hand_over(id("a1"), b)
  expect play_stops(edit scheduler, 5) == ["(b1)", "(b1)", "(b1)", "(b1)", "b1"]
}
