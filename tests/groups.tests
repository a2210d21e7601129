import coresched { Account, Machine, Scheduler }
import ./helpers { a, account, b, play, start, task }

test "a group is removed, with its final account, once it has no tasks" {
  var scheduler = start(Machine {}, [task("a1"), task("b1")])
  _ = play(edit scheduler, 1)
  expect scheduler.remove_group(a) fails :busy_group(_)
  scheduler.dequeue(task("a1").id)
  expect scheduler.remove_group(a) == Account { ran: 1, unpaired_idle: 1 }
  expect scheduler.remove_group(a) fails :unknown_group(_)
  expect scheduler.enqueue(task("a1")) fails :unknown_group(_)
  expect play(edit scheduler, 1) == ["b1 --"]
}

test "a new group with an old id is a stranger, so the core is flushed for it" {
  var scheduler = start(Machine { flush_ticks: 1 }, [task("a1")])
  _ = play(edit scheduler, 3)
  scheduler.dequeue(task("a1").id)
  _ = scheduler.remove_group(a)
  scheduler.add_group(a)
  scheduler.enqueue(task("a1"))
  expect play(edit scheduler, 2) == ["!a --", "a1 --"]
  expect account(scheduler, a) == Account { ran: 1, changeover_idle: 1 }
}

// Counts the ticks that b holds in each 1,000, if it leaves and comes back after every turn.
fn ticks_taken(is_replaced: Bool) -> List<Int> {
  var scheduler = Scheduler(Machine {}), taken = List.filled(4, 0)
  scheduler.add_group(a, weight: 99)
  scheduler.add_group(b)
  for name in ["a1", "b1"] { scheduler.enqueue(task(name)) }
  for now in 0..4000 {
    if scheduler.tick()[0].holder != b { continue }
    taken[now / 1000] += 1
    scheduler.dequeue(task("b1").id)
    if is_replaced {
      _ = scheduler.remove_group(b)
      scheduler.add_group(b)
    }

    scheduler.enqueue(task("b1"))
  }

  taken
}

// NOTES.md has an open question about this.
test "a light group gains nothing by coming back, but a head start by being added again" {
  expect ticks_taken(is_replaced: false) == [10, 10, 10, 10]
  expect ticks_taken(is_replaced: true) == [47, 22, 18, 16]
}
