// What a group's sleep means for those who stay, and for those who come later.
import coresched { Machine, Scheduler }
import ../helpers { a, b, c, d, dequeue, play, slow, start, streaks, task, weighted }

test "a newcomer doesn't pay for a turn that a sleeper overstayed long ago" {
  var scheduler = start(Machine {}, [slow("a1", 100), task("b1")])
  _ = play(edit scheduler, 101)
  dequeue(edit scheduler, ["a1"])
  _ = play(edit scheduler, 1000)
  scheduler.enqueue(task("c1"))
  expect play(edit scheduler, 4) == ["b1 !b", "c1 !c", "b1 !b", "c1 !c"]
}

test "a light group that uses half its share delays nobody, however often it wakes" {
  var scheduler = weighted(Machine {}, [9, 1, 9], [task("a1")])
  for _ in 0..50 {
    scheduler.enqueue(task("b1"))
    expect play(edit scheduler, 2) == ["a1 !a", "b1 !b"]
    dequeue(edit scheduler, ["b1"])
    _ = play(edit scheduler, 18)
  }

  scheduler.enqueue(task("c1"))
  expect play(edit scheduler, 4) == ["a1 !a", "c1 !c", "a1 !a", "c1 !c"]
}

test "a sleeper that owes less than a tick earns no credit in the rest of it" {
  var scheduler = weighted(Machine {}, [9, 1], [task("a1"), task("b1")])
  expect play(edit scheduler, 1) == ["a1 !a"]
  dequeue(edit scheduler, ["a1"])
  expect play(edit scheduler, 1) == ["b1 --"]
  scheduler.enqueue(task("a1"))
  expect play(edit scheduler, 2) == ["a1 !a", "b1 !b"]
}

// a overstays by 30 ticks while b and c wait, and then sleeps. It owes each of them 10.
fn owing_two() -> Scheduler {
  var scheduler = start(Machine {}, [slow("a1", 29), task("b1"), task("c1")])
  _ = play(edit scheduler, 30)
  dequeue(edit scheduler, ["a1"])
  scheduler
}

test "a sleeper's debt is forgiven once those that it was owed to have left" {
  var scheduler = owing_two()
  dequeue(edit scheduler, ["b1", "c1"])
  expect scheduler.tick()[0].phase is :vacant
  for name in ["b2", "d1"] { scheduler.enqueue(task(name)) }

  // Paying 20 ticks out of a third of the core would take 60.
  _ = play(edit scheduler, 40)
  scheduler.enqueue(task("a1"))
  expect streaks(edit scheduler, 3) == [(a, 1), (b, 1), (d, 1)]
}

test "a group that stays is still repaid when another leaves" {
  var scheduler = owing_two()
  dequeue(edit scheduler, ["b1"])
  _ = play(edit scheduler, 1)
  scheduler.enqueue(task("a1"))
  expect streaks(edit scheduler, 30) == [(c, 29), (a, 1)]
}

test "what a leaver was owed doesn't pass to whoever comes next" {
  var scheduler = owing_two()
  dequeue(edit scheduler, ["b1", "c1"])
  if each(false, true) { _ = scheduler.tick() }
  scheduler.enqueue(task("d1"))
  _ = play(edit scheduler, 1)
  scheduler.enqueue(task("c1"))
  expect streaks(edit scheduler, 4) == [(c, 1), (d, 1), (c, 1), (d, 1)]
}
