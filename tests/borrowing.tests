import coresched { Account, Machine, Task }
import ./helpers { a, account, cores_of, dequeue, play, slow, start, task }

// Each group has one task on each core, and after the first tick the cores are out of step.
fn crossed(borrows: Bool) -> List<Text> {
  var scheduler = start(Machine { cores: 2, borrows }, [task("a1"), task("b1")])
  _ = play(edit scheduler, 1)
  scheduler.enqueue(task("a2", core: 1))
  scheduler.enqueue(task("b2", core: 1))
  play(edit scheduler, 2)
}

test "borrowing fills threads that would have been forced idle" {
  expect crossed(borrows: false) == ["b1 !b | a2 !a", "a1 !a | b2 !b"]
  expect crossed(borrows: true) == ["b1 b2* | a2 a1*", "a1 a2* | b2 b1*"]
}

test "a task that's running at home isn't borrowed" {
  var scheduler = start(Machine { cores: 2 }, [task("a1"), task("a2", core: 1)])
  expect play(edit scheduler, 1) == ["a1 -- | a2 --"]
}

test "two cores don't borrow the same task" {
  tasks = [task("a1"), task("a2", 1), task("a3", 2), task("a4", 2), task("a5", 2)]
  var scheduler = start(Machine { cores: 3 }, tasks)
  expect play(edit scheduler, 2) == ["a1 a5* | a2 -- | a3 a4", "a1 a4* | a2 -- | a5 a3"]
  expect account(scheduler, a) == Account { ran: 10, borrowed: 2 }
}

test "the lowest core borrows first, even if that leaves a later one forced idle" {
  tasks = [task("a1"), task("a2", 1), task("b1", 1)] + ["a3", "a4", "a5"].map(name => task(name, 2))
  var scheduler = start(Machine { cores: 3 }, tasks)
  expect play(edit scheduler, 1) == ["a1 a5* | a2 !a | a3 a4"]
  expect account(scheduler, a) == Account { ran: 5, borrowed: 1, unpaired_idle: 1 }
}

test "nobody pays for keeping out a task that's running elsewhere" {
  var scheduler = start(Machine { cores: 2 }, [task("a1"), task("b1"), task("b2", core: 1)])
  expect play(edit scheduler, 1) == ["a1 -- | b2 b1*"]
}

test "a task that's pinned or slow to stop isn't borrowed" {
  homebody = each(Task { ..task("b1"), is_pinned: true }, slow("b1", 1))
  var scheduler = start(Machine { cores: 2 }, [task("a1"), homebody, task("b2", core: 1)])
  expect play(edit scheduler, 1) == ["a1 !a | b2 --"]
}

test "a borrowed task can finish away from home" {
  var scheduler =
    start(Machine { cores: 2, slice_ticks: 9 }, [task("a1"), task("b1"), task("b2", 1)])
  expect play(edit scheduler, 1) == ["a1 -- | b2 b1*"]
  dequeue(edit scheduler, ["b1"])
  scheduler.enqueue(task("c1"))  // This reuses the slot of b1.
  expect play(edit scheduler, 1) == ["a1 !a | b2 --"]
}

test "a borrowed task is still on its own core, and one that isn't queued is on none" {
  var scheduler = start(Machine { cores: 2 }, [task("a1"), task("b1"), task("b2", core: 1)])
  expect play(edit scheduler, 1) == ["a1 -- | b2 b1*"]
  expect cores_of(scheduler, ["b1", "b2", "b3"]) == [0, 1, none]
}
