import coresched { Account, Machine }
import ./helpers { a, account, play, start, task }

test "a group is removed, with its final account, once it has no tasks" {
  var scheduler = start(Machine {}, [task("a1"), task("b1")])
  _ = play(edit scheduler, 1)
  expect scheduler.remove_group(a) fails :busy_group(_)
  scheduler.dequeue(task("a1").id)
  expect scheduler.remove_group(a) == Account { ran: 1, unpaired_idle: 1 }
  expect scheduler.remove_group(a) fails :unknown_group(_)
  expect scheduler.enqueue(task("a1")) fails :unknown_group(_)
  expect play(edit scheduler, 1) == ["b1 --"]
}

test "a new group with an old id is a stranger, so the core is flushed for it" {
  var scheduler = start(Machine { flush_ticks: 1 }, [task("a1")])
  _ = play(edit scheduler, 3)
  scheduler.dequeue(task("a1").id)
  _ = scheduler.remove_group(a)
  scheduler.add_group(a)
  scheduler.enqueue(task("a1"))
  expect play(edit scheduler, 2) == ["!a --", "a1 --"]
  expect account(scheduler, a) == Account { ran: 1, changeover_idle: 1 }
}
