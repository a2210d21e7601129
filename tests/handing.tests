// How a task is handed over to another group. It's then shown with its new group's letter and its
// old number, so the tasks of a test have different numbers.
import coresched { Account, GroupId, Machine, Scheduler, Task, TaskId }
import ./helpers {
  a, account, b, c, cores_of, d, dequeue, id, loose, overstayed, play, slow, start, streaks, task,
  weighted,
}

test "a task joins the back of its new group's line, and its old group can be removed" {
  var scheduler = start(Machine {}, ["a1", "b1", "b2"].map(loose))
  expect scheduler.remove_group(a) fails :busy_group(_)
  scheduler.hand_over(id("a1"), b)
  expect scheduler.remove_group(a) == Account {}
  for names in [["b1", "b2"], ["a1", "b1"]] {
    runners = scheduler.tick()[0].threads.filter_map(thread => thread.runner())
    expect runners.map(runner => (runner.task, runner.group)) == names.map(name => (id(name), b))
  }
}

test "a running task gives up its thread, and its old group's turn goes on" {
  var scheduler = start(Machine { slice_ticks: 4, flush_ticks: 1 }, ["a1", "a2"].map(loose))
  expect play(edit scheduler, 2) == ["a1 a2", "a1 a2"]
  scheduler.hand_over(id("a2"), b)
  expect play(edit scheduler, 7) == ["a1 !a", "a1 !a", "!b !b", "b2 !b", "b2 !b", "b2 !b", "b2 !b"]
  expect account(scheduler, a) == Account { ran: 6, unpaired_idle: 2 }
  expect account(scheduler, b) == Account { ran: 4, unpaired_idle: 4, changeover_idle: 2 }
}

// c1 has been placed behind a1 on core 0, and then handed to b.
fn handed_on_core_0(c1: Task) -> Scheduler {
  var scheduler = start(Machine { cores: 2, slice_ticks: 4 }, [loose("a1"), loose("b1"), c1])
  expect cores_of(scheduler, ["a1", "b1", "c1"]) == [0, 1, 0]
  scheduler.hand_over(c1.id, b)
  expect cores_of(scheduler, ["c1"]) == [0]
  scheduler
}

test "a task keeps its core, and may be borrowed and moved for its new group" {
  var scheduler = handed_on_core_0(loose("c1"))
  expect scheduler.tick()[1].threads.map(thread => thread.runner()?.task) == [id("b1"), id("c1")]
  dequeue(edit scheduler, ["b1"])
  expect play(edit scheduler, 1) == ["a1 -- | b1 --"]
  expect cores_of(scheduler, ["c1"]) == [1]
  expect account(scheduler, b) == Account { ran: 3, borrowed: 1, moves: 1 }
  expect account(scheduler, c) == Account {}
}

test "a task that was borrowed is handed over on its own core, and its old group keeps the charge" {
  tasks = [task("a1"), task("b1"), task("b2", 1)]
  var scheduler = start(Machine { cores: 2, slice_ticks: 4 }, tasks)
  expect play(edit scheduler, 1) == ["a1 -- | b2 b1*"]
  scheduler.hand_over(id("b1"), c)
  expect cores_of(scheduler, ["b1"]) == [0]
  expect play(edit scheduler, 1) == ["a1 !a | b2 --"]
  expect account(scheduler, b) == Account { ran: 3, borrowed: 1 }
  expect account(scheduler, c) == Account {}
}

test "a task keeps its pin" {
  var scheduler = handed_on_core_0(Task { ..loose("c1"), is_pinned: true })
  expect play(edit scheduler, 1) == ["a1 !a | b1 --"]
  dequeue(edit scheduler, ["b1"])
  expect play(edit scheduler, 1) == ["a1 !a | -- --"]
  expect account(scheduler, a) == Account { ran: 2, unpaired_idle: 2 }
}

test "a task that named its core still isn't moved" {
  var scheduler = handed_on_core_0(task("c1"))
  dequeue(edit scheduler, ["b1"])
  expect play(edit scheduler, 1) == ["a1 !a | -- --"]
}

test "a task keeps its stop ticks" {
  var scheduler = start(Machine {}, [slow("a1", 2, core: none), loose("c2")])
  scheduler.hand_over(id("a1"), b)
  expect play(edit scheduler, 4) == ["b1 !b", "b1 !b", "b1 !b", "c2 !c"]
}

test "a debt stays with the old group" {
  var scheduler = start(Machine { slice_ticks: 4 }, ["a1", "b1"].map(loose))
  expect streaks(edit scheduler, 4) == [(a, 4)]
  scheduler.hand_over(id("a1"), c)
  scheduler.enqueue(loose("a2"))
  expect streaks(edit scheduler, 12) == [(b, 4), (c, 4), (a, 4)]
}

test "a group keeps what it's owed if it's handed a task before the next tick" {
  var scheduler = overstayed(20)
  scheduler.enqueue(task("c2"))
  dequeue(edit scheduler, ["b1"])
  scheduler.hand_over(id("c2"), b)
  expect streaks(edit scheduler, 22) == [(b, 21), (a, 1)]
}

test "a handover isn't a dequeue for breaking a tie" {
  var scheduler = start(Machine { cores: 3 }, [task("a1", 2)])
  scheduler.hand_over(id("a1"), b)
  dequeue(edit scheduler, ["a1"])
  for name in ["a2", "b1"] { scheduler.enqueue(loose(name)) }
  expect cores_of(scheduler, ["a2", "b1"]) == [0, 2]
}

test "a task counts as newly enqueued for borrowing" {
  tasks = [task("a1"), task("c2"), task("b3"), task("b4", 1)]
  var scheduler = start(Machine { cores: 2 }, tasks)
  scheduler.hand_over(id("c2"), b)
  expect play(edit scheduler, 1) == ["a1 !a | b4 b3*"]
}

test "a task counts as newly enqueued for moves" {
  tasks = [task("a1"), task("d1", 1), loose("a2"), loose("c3")]
  var scheduler = weighted(Machine { cores: 2 }, [1, 1, 1, 100], tasks)
  scheduler.hand_over(id("a2"), b)
  dequeue(edit scheduler, ["d1"])
  expect play(edit scheduler, 1) == ["a1 !a | c3 --"]
}

test "handing a task to its own group, or being refused, changes nothing" {
  var scheduler = weighted(Machine {}, [1, 1, 1], ["a1", "a2", "a3"].map(loose))
  scheduler.hand_over(id("a1"), a)
  expect scheduler.hand_over(id("a1"), d) fails :unknown_group(GroupId(4))
  expect scheduler.hand_over(id("b1"), each(b, d)) fails :unknown_task(TaskId(21))
  expect play(edit scheduler, 1) == ["a1 a2"]
}
