import coresched { Account, Machine }
import ./helpers { a, account, b, dequeue, play, slow, start, task }

test "strangers wait for the slower thread, and the outgoing group pays" {
  var scheduler = start(Machine {}, [slow("a1", 2), task("a2"), task("b1"), task("b2")])
  expect play(edit scheduler, 3) == ["a1 a2", "a1 !a", "a1 !a"]
  expect account(scheduler, a) == Account { ran: 4, changeover_idle: 2 }

  // The others then get back the time that it overstayed.
  expect play(edit scheduler, 4) == ["b1 b2", "b1 b2", "b1 b2", "a2 a1"]
}

test "a friend needn't wait for the slower thread" {
  var scheduler = start(Machine {}, [slow("a1", 2), task("a2"), task("a3")])
  expect play(edit scheduler, 4) == ["a1 a2", "a1 a3", "a1 a2", "a3 a1"]
}

test "a task whose friends keep both threads through its turn stays first in line" {
  var scheduler = start(Machine {}, [slow("a1", 2), slow("a2", 2), task("a3")])
  expect play(edit scheduler, 2) == ["a1 a2", "a1 a2"]
  scheduler.enqueue(task("b1"))
  expect play(edit scheduler, 3) == ["a1 a2", "b1 !b", "a3 a1"]
}

test "draining ends if the slow task leaves" {
  var scheduler = start(Machine {}, [slow("a1", 2), task("a2"), task("b1")])
  expect play(edit scheduler, 2) == ["a1 a2", "a1 !a"]
  dequeue(edit scheduler, ["a1"])
  expect play(edit scheduler, 1) == ["b1 !b"]
}

test "draining ends if the stranger leaves" {
  var scheduler = start(Machine {}, [slow("a1", 2), task("a2"), task("b1")])
  expect play(edit scheduler, 2) == ["a1 a2", "a1 !a"]
  dequeue(edit scheduler, ["b1"])
  expect play(edit scheduler, 1) == ["a1 a2"]
}

test "the core is flushed between groups, and the incoming one pays" {
  var scheduler = start(Machine { slice_ticks: 2, flush_ticks: 1 }, [task("a1"), task("b1")])
  expect play(edit scheduler, 5) == ["a1 !a", "a1 !a", "!b !b", "b1 !b", "b1 !b"]
  expect account(scheduler, b) == Account { ran: 2, unpaired_idle: 2, changeover_idle: 2 }
}

test "a group's state stays in a vacant core" {
  var scheduler = start(Machine { flush_ticks: 1 }, [task("a1")])
  expect play(edit scheduler, 2) == ["a1 --", "a1 --"]
  dequeue(edit scheduler, ["a1"])
  expect play(edit scheduler, 1) == ["-- --"]
  scheduler.enqueue(task("b1"))
  expect play(edit scheduler, 2) == ["!b --", "b1 --"]
}

test "a flush that's abandoned doesn't count" {
  var scheduler = start(Machine { flush_ticks: 2 }, [task("a1"), task("b1"), task("c1")])
  expect play(edit scheduler, 2) == ["a1 !a", "!b !b"]
  dequeue(edit scheduler, ["b1"])
  expect play(edit scheduler, 3) == ["!c !c", "!c !c", "c1 !c"]
}

test "the last group to run needs no flush after one for a stranger that left" {
  flushed = each(1, 2)
  var scheduler = start(Machine { flush_ticks: 2 }, [task("a1"), task("b1")])
  expect play(edit scheduler, 1) == ["a1 !a"]
  expect play(edit scheduler, flushed).all(line => line == "!b !b")
  dequeue(edit scheduler, ["b1"])
  expect play(edit scheduler, 1) == ["a1 --"]
  expect account(scheduler, b) == Account { changeover_idle: 2 * flushed }
}
