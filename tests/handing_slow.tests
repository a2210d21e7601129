// How a task is handed over while it's running and slow to stop.
import coresched { Account, Machine, Scheduler }
import ./helpers {
  a, account, b, c, cores_of, dequeue, hold, id, loose, play, refusal, slow, start, task,
}

// a1 and a2 have run for a tick of a long turn, and a2 has been handed to b.
fn stopping_beside_a_friend(cores: Int = 1) -> Scheduler {
  var scheduler = start(Machine { cores, slice_ticks: 5 }, [task("a1", cores - 1)])
  scheduler.enqueue(slow("a2", 2, core: cores - 1))
  _ = play(edit scheduler, 1)
  scheduler.hand_over(id("a2"), b)
  scheduler
}

test "beside a friend, a task stays in its old group until it has stopped" {
  var scheduler = stopping_beside_a_friend()
  expect play(edit scheduler, 5) == ["a1 a2", "a1 a2", "a1 !a", "a1 !a", "b2 !b"]
  expect account(scheduler, a) == Account { ran: 8, unpaired_idle: 2 }
  expect account(scheduler, b) == Account { ran: 1, unpaired_idle: 1 }
}

test "a task that's already stopping only has the ticks that it had left" {
  var scheduler = start(Machine {}, [slow("a1", 3), task("a2"), task("c3")])
  expect play(edit scheduler, 3) == ["a1 a2", "a1 !a", "a1 !a"]
  scheduler.hand_over(id("a1"), b)
  expect play(edit scheduler, 2) == ["a1 !a", "c3 !c"]
}

test "a task that has just had its last stop tick goes over at once" {
  var scheduler = start(Machine {}, [slow("a1", 1), task("a2")])
  expect play(edit scheduler, 2) == ["a1 a2", "a1 a2"]
  scheduler.hand_over(id("a1"), b)
  expect play(edit scheduler, 2) == ["a2 !a", "b1 !b"]
}

test "a flush comes between a task's last tick in one group and its first in the next" {
  var scheduler = start(Machine { slice_ticks: 9, flush_ticks: 1 }, [slow("a1", 2)])
  _ = play(edit scheduler, 1)
  scheduler.hand_over(id("a1"), b)
  expect play(edit scheduler, 4) == ["a1 --", "a1 --", "!b --", "b1 --"]
}

test "neither group can be removed until the task has stopped" {
  var scheduler = stopping_beside_a_friend()
  dequeue(edit scheduler, ["a1"])
  for _ in 0..2 {
    expect scheduler.remove_group(a) fails :busy_group(_)
    expect scheduler.remove_group(b) fails :awaited_group(_)
    _ = scheduler.tick()
  }

  expect scheduler.remove_group(a) == Account { ran: 4 }
}

test "a refusal to remove a group says whether it has tasks or a handover waiting" {
  var scheduler = start(Machine { slice_ticks: 4 }, [slow("a1", 2), task("a2")])
  _ = play(edit scheduler, 1)
  scheduler.hand_over(id("a1"), b)
  expect refusal(edit scheduler, :remove_group(b)) == "a handover is waiting for group 2"
  expect refusal(edit scheduler, :remove_group(a)) == "group 1 still has tasks queued"
}

test "a group with both tasks and a handover waiting is refused for its tasks" {
  var scheduler = start(Machine { slice_ticks: 4 }, [slow("a1", 2), task("a2"), task("b1")])
  _ = play(edit scheduler, 1)
  scheduler.hand_over(id("a1"), b)
  expect refusal(edit scheduler, :remove_group(b)) == "group 2 still has tasks queued"
  dequeue(edit scheduler, ["b1"])
  expect refusal(edit scheduler, :remove_group(b)) == "a handover is waiting for group 2"
  scheduler.hand_over(id("a1"), a)
  expect scheduler.remove_group(b) == Account {}
}

test "a later handover replaces one that's waiting, and adds no stop ticks" {
  (group, label) = each((b, "b2 !b"), (c, "c2 !c"))
  var scheduler = stopping_beside_a_friend()
  _ = play(edit scheduler, 1)
  scheduler.hand_over(id("a2"), group)
  if group == c { expect scheduler.remove_group(b) == Account {} }
  expect play(edit scheduler, 4) == ["a1 a2", "a1 !a", "a1 !a", label]
}

test "handing a task back calls the handover off, though it still stops" {
  var scheduler = stopping_beside_a_friend()
  scheduler.enqueue(task("a3"))
  scheduler.hand_over(id("a2"), a)
  expect scheduler.remove_group(b) == Account {}
  expect play(edit scheduler, 5) == ["a1 a2", "a1 a2", "a1 a3", "a1 a3", "a2 a1"]
}

test "handing a task to its own group doesn't stop it" {
  var scheduler = start(Machine { slice_ticks: 9 }, [task("a1"), slow("a2", 2), task("a3")])
  _ = play(edit scheduler, 1)
  scheduler.hand_over(id(each("a1", "a2")), a)
  expect play(edit scheduler, 8).all(line => line == "a1 a2")
}

test "a task that's dequeued as it stops counts for its new group's tie" {
  var scheduler = stopping_beside_a_friend(cores: 3)
  dequeue(edit scheduler, ["a1", "a2"])
  scheduler.enqueue(loose("b3"))
  expect cores_of(scheduler, ["b3"]) == [2]
}

test "a dequeue calls the handover off, even if the id is used again" {
  var scheduler = stopping_beside_a_friend()
  dequeue(edit scheduler, ["a2"])
  expect scheduler.remove_group(b) == Account {}
  scheduler.enqueue(task("a2"))
  expect play(edit scheduler, 9).all(line => line == "a1 a2")
}

test "two tasks that stop together line up in the order of their threads" {
  var scheduler = start(Machine {}, [slow("a1", 2), slow("a2", 2)])
  _ = play(edit scheduler, 1)
  for name in ["a2", "a1"] { scheduler.hand_over(id(name), b) }
  expect play(edit scheduler, 3) == ["a1 a2", "a1 a2", "b1 b2"]
}

test "a task with no friend on its core stops under its new group, which pays for the drain" {
  var scheduler = start(Machine { slice_ticks: 9 }, [slow("a1", 2), task("c2")])
  _ = play(edit scheduler, 1)
  scheduler.hand_over(id("a1"), b)
  expect scheduler.remove_group(a) == Account { ran: 1, unpaired_idle: 1 }
  expect play(edit scheduler, 3) == ["b1 !b", "b1 !b", "c2 !c"]
  expect account(scheduler, b) == Account { ran: 2, changeover_idle: 2 }
}

test "it keeps the same thread, and no task of its old group starts beside it" {
  var scheduler = start(Machine { slice_ticks: 9 }, [task("a1"), slow("a2", 2), task("c4")])
  _ = play(edit scheduler, 1)
  dequeue(edit scheduler, ["a1"])
  scheduler.hand_over(id("a2"), b)
  scheduler.enqueue(task("a3"))
  expect play(edit scheduler, 3) == ["!b b2", "!b b2", "c4 !c"]
}

test "if its new group has the next turn, it stops beside that group's tasks" {
  var scheduler = start(Machine { slice_ticks: 9 }, [slow("a1", 2), task("b2"), task("b3")])
  _ = play(edit scheduler, 1)
  scheduler.hand_over(id("a1"), b)
  expect play(edit scheduler, 3) == ["b1 b2", "b1 b2", "b3 b2"]
}

test "a task doesn't stop under a group that's in debt" {
  var scheduler = start(Machine {}, [slow("b2", 9), task("c3")])
  _ = play(edit scheduler, 10)
  dequeue(edit scheduler, ["b2", "c3"])
  scheduler.enqueue(slow("a1", 2))
  _ = play(edit scheduler, 1)
  scheduler.hand_over(id("a1"), b)
  expect play(edit scheduler, 2) == ["a1 --", "a1 --"]
}

// If b could always hold the core for these stops, it would never have to pay for one.
test "two groups can't take a third's share by passing slow tasks on as they start" {
  var scheduler = start(Machine {}, [slow("a1", 50), task("c9")]), held = 0
  var (next, spare) = (slow("a1", 50), slow("a2", 50))
  for _ in 0..3000 {
    holder = hold(edit scheduler)
    if holder == c { held += 1 }
    if holder != a { continue }
    scheduler.hand_over(next.id, b)
    if scheduler.core_of(spare.id) is not none { scheduler.dequeue(spare.id) }
    scheduler.enqueue(spare)
    swap(edit next, edit spare)
  }

  expect held + 2 * 51 >= 3000 / 3
}
