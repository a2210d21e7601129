import coresched { Account, GroupId, Machine, Refusal, Task, TaskId }
import ./helpers { a, account, b, dequeue, id, play, refusal, start, task, weighted }

test "friends run side by side, and a lone task gets its turn and pays for its sibling" {
  var scheduler = start(Machine {}, [task("a1"), task("b1"), task("b2")])
  expect play(edit scheduler, 4) == ["a1 !a", "b1 b2", "a1 !a", "b1 b2"]
  expect account(scheduler, a) == Account { ran: 2, unpaired_idle: 2 }
  expect account(scheduler, b) == Account { ran: 4 }
}

test "a thread that nobody wants is charged to nobody" {
  var scheduler = start(Machine { cores: 2 }, [task("a1")])
  expect play(edit scheduler, 2) == ["a1 -- | -- --", "a1 -- | -- --"]
  expect account(scheduler, a) == Account { ran: 2 }
}

test "a group's tasks take turns" {
  var scheduler = start(Machine {}, [task("a1"), task("a2"), task("a3")])
  expect play(edit scheduler, 3) == ["a1 a2", "a3 a1", "a2 a3"]
}

test "a seat that's freed during a turn goes to a friend, or else to nobody" {
  var scheduler =
    start(Machine { slice_ticks: 3 }, ["a1", "a2", "a3", "b1"].map(name => task(name)))
  expect play(edit scheduler, 1) == ["a1 a2"]
  dequeue(edit scheduler, ["a1"])
  expect play(edit scheduler, 1) == ["a3 a2"]
  dequeue(edit scheduler, ["a3"])
  expect play(edit scheduler, 2) == ["!a a2", "b1 !b"]
}

test "a turn ends when the group's last task leaves" {
  var scheduler = start(Machine { slice_ticks: 9 }, [task("a1"), task("b1")])
  expect play(edit scheduler, 1) == ["a1 !a"]
  dequeue(edit scheduler, ["a1"])
  expect play(edit scheduler, 1) == ["b1 --"]
}

test "charges follow the weights, however many tasks a stranger starts" {
  var scheduler = weighted(Machine { slice_ticks: each(1, 5) }, [3, 1], [task("a1")])
  for n in 0..each(1, 2, 1000) { scheduler.enqueue(Task { id: TaskId(100 + n), group: b }) }
  _ = play(edit scheduler, 200)
  expect account(scheduler, a) == Account { ran: 150, unpaired_idle: 150 }
  expect account(scheduler, b).charged() == 100
}

test "bad ids and cores are refused" {
  var scheduler = start(Machine {}, [task("a1")])
  expect scheduler.add_group(a) fails :duplicate_group(_)
  expect scheduler.enqueue(task("a1")) fails :duplicate_task(_)
  expect scheduler.enqueue(Task { ..task("a1"), group: b }) fails :duplicate_task(_)
  expect scheduler.enqueue(task("z1")) fails :unknown_group(_)
  expect scheduler.enqueue(task("a2", core: 1)) fails :unknown_core(1)
  expect scheduler.enqueue(task("a2", core: -1)) fails :unknown_core(-1)
  expect scheduler.dequeue(id("a2")) fails :unknown_task(_)
  expect scheduler.account(GroupId(9)) is none
  expect play(edit scheduler, 1) == ["a1 --"]
}

test "a task is refused for its group, then for its core, and then for its id" {
  var scheduler = weighted(Machine {}, [1], [task("a1")])
  stray = Task { ..task("a1", core: 5), group: GroupId(9) }
  expect refusal(edit scheduler, :enqueue(stray)) == "there's no group 9"
  expect refusal(edit scheduler, :enqueue(task("a1", core: 5))) == "there's no core 5"
  expect refusal(edit scheduler, :enqueue(task("a1"))) == "task 11 is already queued"
  expect refusal(edit scheduler, :add_group(a, 1)) == "group 1 has already been added"
  expect refusal(edit scheduler, :dequeue(id("a2"))) == "task 12 isn't queued"
  expect play(edit scheduler, 1) == ["a1 --"]
}

expect "{Refusal.unknown_group(GroupId(9))}" == "there's no group 9"
