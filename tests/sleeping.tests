// What a group's sleep means for those who stay, and for those who come later.
import coresched { Machine, Scheduler, Task }
import ./helpers { a, b, c, play, start, task }

test "a newcomer doesn't pay for a turn that a sleeper overstayed long ago" {
  var scheduler = start(Machine {}, [Task { ..task("a1"), stop_ticks: 100 }, task("b1")])
  _ = play(edit scheduler, 101)
  scheduler.dequeue(task("a1").id)
  _ = play(edit scheduler, 1000)
  scheduler.enqueue(task("c1"))
  expect play(edit scheduler, 4) == ["b1 !b", "c1 !c", "b1 !b", "c1 !c"]
}

test "a light group that uses half its share delays nobody, however often it wakes" {
  var scheduler = Scheduler(Machine {})
  for (group, weight) in [(a, 9), (b, 1), (c, 9)] { scheduler.add_group(group, u32(weight)) }
  scheduler.enqueue(task("a1"))
  for _ in 0..50 {
    scheduler.enqueue(task("b1"))
    expect play(edit scheduler, 2) == ["a1 !a", "b1 !b"]
    scheduler.dequeue(task("b1").id)
    _ = play(edit scheduler, 18)
  }

  scheduler.enqueue(task("c1"))
  expect play(edit scheduler, 4) == ["a1 !a", "c1 !c", "a1 !a", "c1 !c"]
}

test "a sleeper that owes less than a tick earns no credit in the rest of it" {
  var scheduler = Scheduler(Machine {})
  scheduler.add_group(a, weight: 9)
  scheduler.add_group(b)
  for name in ["a1", "b1"] { scheduler.enqueue(task(name)) }
  expect play(edit scheduler, 1) == ["a1 !a"]
  scheduler.dequeue(task("a1").id)
  expect play(edit scheduler, 1) == ["b1 --"]
  scheduler.enqueue(task("a1"))
  expect play(edit scheduler, 2) == ["a1 !a", "b1 !b"]
}
