// How a core with no task takes work from the others.
import coresched { Account, Machine, Scheduler, Task }
import ./helpers {
  a, account, b, c, cores_of, d, dequeue, id, loose, play, slow, start, streaks, task, weighted,
}

// c1 waits on core 0 for two ticks, and then core 1 loses its only task.
fn emptied(c1: Task, borrows: Bool = true) -> Scheduler {
  var scheduler =
    start(Machine { cores: 2, slice_ticks: 4, borrows }, [loose("a1"), loose("b1"), c1])
  expect cores_of(scheduler, ["a1", "b1", "c1"]) == [0, 1, 0]
  expect play(edit scheduler, 2) == ["a1 !a | b1 --", "a1 !a | b1 --"]
  dequeue(edit scheduler, ["b1"])
  scheduler
}

test "an empty core takes a waiting task in the same tick, even with borrowing off" {
  var scheduler = emptied(loose("c1"), borrows: each(true, false))
  expect play(edit scheduler, 1) == ["a1 -- | c1 --"]
  expect cores_of(scheduler, ["c1"]) == [1]
  expect account(scheduler, c) == Account { ran: 1, moves: 1 }
  expect account(scheduler, a) == Account { ran: 3, unpaired_idle: 2 }
}

test "a task that's pinned or names its core isn't moved" {
  var scheduler = emptied(each(Task { ..loose("c1"), is_pinned: true }, task("c1")))
  expect scheduler.tick()[1].phase is :vacant
  expect cores_of(scheduler, ["c1"]) == [0]
  expect account(scheduler, c) == Account {}
  expect account(scheduler, a) == Account { ran: 3, unpaired_idle: 3 }
}

test "it takes the task that was enqueued first, and that group's next" {
  names = ["c1", "b1", "c2", "c3"]
  tasks = [task("a1"), task("a2", 1), task("d1", 2)] + names.map(loose)
  var scheduler = weighted(Machine { cores: 3, slice_ticks: 4 }, [1, 1, 1, 100], tasks)
  expect cores_of(scheduler, names) == [0, 1, 0, 0]
  _ = play(edit scheduler, 1)
  dequeue(edit scheduler, ["d1"])
  expect play(edit scheduler, 1) == ["a1 !a | a2 !a | c1 c2"]
  expect (account(scheduler, c).moves, account(scheduler, b).moves) == (2, 0)
}

test "the partner may come from another core" {
  tasks = [task("a1"), task("a2", 1), task("d1", 2), loose("c1"), loose("c2"), loose("c3")]
  var scheduler = weighted(Machine { cores: 3, slice_ticks: 4 }, [1, 1, 1, 100], tasks)
  expect cores_of(scheduler, ["c1", "c2", "c3"]) == [0, 0, 1]
  dequeue(edit scheduler, ["c2", "d1"])
  expect play(edit scheduler, 1) == ["a1 -- | a2 -- | c1 c3"]
}

// a1 is on core 0, and d's heavy tasks keep any that name no core off cores 1 and 2.
fn crowded_onto_core_0(names: [Str], flush_ticks: Size = 0) -> Scheduler {
  tasks = [task("a1"), task("d1", 1), task("d2", 2)] + names.map(loose)
  scheduler = weighted(Machine { cores: 3, slice_ticks: 4, flush_ticks }, [1, 1, 1, 100], tasks)
  expect cores_of(scheduler, names).all(core => core == 0)
  scheduler
}

test "empty cores take work in the order of their numbers" {
  var scheduler = crowded_onto_core_0(["c1", "b1"])
  dequeue(edit scheduler, ["d1", "d2"])
  expect play(edit scheduler, 1) == ["a1 -- | c1 -- | b1 --"]
  expect (account(scheduler, b).moves, account(scheduler, c).moves) == (1, 1)
}

test "a moved task that's handed over before it has run may move again" {
  var scheduler = crowded_onto_core_0(["b1"], flush_ticks: 3)
  _ = play(edit scheduler, 1)
  dequeue(edit scheduler, ["d1"])
  expect play(edit scheduler, 1) == ["a1 -- | !b -- | d2 --"]
  expect cores_of(scheduler, ["b1"]) == [1]

  scheduler.enqueue(task("c1", 1))
  scheduler.hand_over(id("b1"), d)
  dequeue(edit scheduler, ["d2"])
  expect play(edit scheduler, 1) == ["a1 -- | !c -- | d1 --"]  // That d1 is b1, under d.
  expect cores_of(scheduler, ["b1"]) == [2]
  expect (account(scheduler, b).moves, account(scheduler, d).moves) == (1, 1)
}

// Core 0 has begun a flush of three ticks for b, and core 1 has just lost its tasks.
fn flushing_for(names: [Str]) -> Scheduler {
  tasks = [task("a1"), task("c1", 1), task("d1", 1)] + names.map(loose)
  var scheduler = start(Machine { cores: 2, slice_ticks: 4, flush_ticks: 3 }, tasks)
  expect cores_of(scheduler, names).all(core => core == 0)
  _ = play(edit scheduler, 5)
  dequeue(edit scheduler, ["c1", "d1"])
  scheduler
}

test "the two tasks that a flush is for stay where they are" {
  var scheduler = flushing_for(["b1", "b2"])
  expect play(edit scheduler, 3) == ["!b !b | -- --", "!b !b | -- --", "b1 b2 | -- --"]
}

test "a third may move, and its new core is flushed for it" {
  var scheduler = flushing_for(["b1", "b2", "b3"])
  expect play(edit scheduler, 1) == ["!b !b | !b --"]
  expect cores_of(scheduler, ["b1", "b2", "b3"]) == [0, 0, 1]
  expect play(edit scheduler, 3) == ["!b !b | !b --", "b1 b2 | !b --", "b1 b2 | b3 --"]
}

test "a slow task moves once it's off its thread, and its debt stays behind" {
  tasks = [task("b1"), task("c1", 1), task("d1", 1), slow("a1", 20, core: none)]
  var scheduler = start(Machine { cores: 2 }, tasks)
  expect streaks(edit scheduler, 21) == [(a, 21)]
  dequeue(edit scheduler, ["c1", "d1"])
  expect play(edit scheduler, 1) == ["b1 -- | a1 --"]
  dequeue(edit scheduler, ["a1"])
  scheduler.enqueue(task("a2"))
  expect streaks(edit scheduler, 21) == [(b, 20), (a, 1)]
}

test "a slow task isn't taken off its thread, but the stranger that waits for it may move" {
  tasks = [task("d1", 1), slow("a1", 2, core: none), loose("b1")]
  var scheduler = start(Machine { cores: 2 }, tasks)
  expect play(edit scheduler, 1) == ["a1 !a | d1 --"]
  dequeue(edit scheduler, ["d1"])
  expect scheduler.tick().map(core => (core.phase, core.holder)) == [(:draining, a), (:running, b)]
  expect scheduler.tick().map(core => (core.phase, core.holder)) == [(:running, a), (:running, b)]
}

test "a move isn't a dequeue for breaking a tie" {
  var scheduler = start(Machine { cores: 3 }, [task("b1", 1), task("c1", 2), task("d1")])
  scheduler.enqueue(task("c2"))
  scheduler.enqueue(loose("d2"))
  expect cores_of(scheduler, ["d2"]) == [0]
  dequeue(edit scheduler, ["d1", "d2"])

  // d last left core 0. Its next task goes to core 1, and is moved from there.
  scheduler.enqueue(task("a1"))
  scheduler.enqueue(loose("d3"))
  expect cores_of(scheduler, ["d3"]) == [1]
  dequeue(edit scheduler, ["c1"])
  expect play(edit scheduler, 1) == ["a1 !a | b1 -- | d3 --"]
  dequeue(edit scheduler, ["a1", "c2", "b1"])
  scheduler.enqueue(task("d4", 2))
  scheduler.enqueue(loose("d5"))
  expect cores_of(scheduler, ["d5"]) == [0]
}

test "a debt is written off by a turn with nobody left to repay, even after a move" {
  var scheduler = start(Machine { cores: 2 }, [slow("b1", 100, core: 1), task("c1", 1)])
  _ = play(edit scheduler, 101)
  has_moved = each(false, true)
  for queued in [task("a1"), task("d1", 1), if has_moved { loose("b2") } else { task("b2", 1) }] {
    scheduler.enqueue(queued)
  }

  dequeue(edit scheduler, ["b1", "c1", "d1"])
  expect play(edit scheduler, 1) == ["a1 -- | b2 --"]
  expect account(scheduler, b).moves == Int(has_moved)
  scheduler.enqueue(task("c1", 1))
  expect play(edit scheduler, 2) == ["a1 -- | b2 !b", "a1 -- | c1 !c"]
}
