// Where a task goes if it names no core.
import coresched { Machine, Task }
import ./helpers { a, cores_of, dequeue, loose, play, slow, start, task, weighted }

test "each task goes where it would get the largest part of a thread" {
  names = ["a1", "b1", "a2", "a3", "c1", "b2", "a4", "a5", "a6", "a7"]
  scheduler = start(Machine { cores: 3 }, names.map(loose))
  expect cores_of(scheduler, names) == [0, 1, 0, 2, 0, 1, 2, 2, 2, 1]
}

test "it's the weight of the groups on a core that counts, and not their number" {
  tasks = [task("a1"), task("b1", 1), task("c1", 1), loose("d1")]
  expect cores_of(weighted(Machine { cores: 2 }, [3, 1, 1, 1], tasks), ["d1"]) == [1]
}

test "a tie goes to the core that the group last left, until it's removed and added again" {
  var scheduler = start(Machine { cores: 2 }, [task("a1", 1)])
  dequeue(edit scheduler, ["a1"])
  expect cores_of(scheduler, ["a1"]) == [none]
  scheduler.enqueue(loose("a2"))
  expect cores_of(scheduler, ["a2"]) == [1]

  dequeue(edit scheduler, ["a2"])
  _ = scheduler.remove_group(a)
  scheduler.add_group(a)
  scheduler.enqueue(loose("a3"))
  expect cores_of(scheduler, ["a3"]) == [0]
}

test "a tie goes to a friend first, and among friends to the core that the group last left" {
  (left, chosen) = each((0, 1), (2, 2))
  var scheduler = start(Machine { cores: 3 }, [task("a1", 1), task("a2", 2), task("a3", left)])
  dequeue(edit scheduler, ["a3"])
  scheduler.enqueue(loose("a4"))
  expect cores_of(scheduler, ["a4"]) == [chosen]
}

test "a group that's only paying a debt on a core doesn't count there" {
  tasks = [slow("a1", 20), task("b1"), task("c1", 1)]
  var scheduler = start(Machine { cores: 2 }, tasks)
  _ = play(edit scheduler, 21)
  dequeue(edit scheduler, ["a1"])
  scheduler.enqueue(loose(each("a2", "d1")))
  expect cores_of(scheduler, ["a2", "d1"]).has(0)
}

test "parts are compared exactly, even at the largest weights" {
  most = u32.max_value()
  tasks = [task("a1"), task("b1", 1), loose("c1")]
  expect cores_of(weighted(Machine { cores: 2 }, [most, most - 1, most], tasks), ["c1"]) == [1]
}

test "a pinned task is placed like any other" {
  tasks = [task("a1"), Task { ..loose("b1"), is_pinned: true }]
  expect cores_of(start(Machine { cores: 2 }, tasks), ["b1"]) == [1]
}

test "a task with no core is still refused for a bad id" {
  var scheduler = start(Machine { cores: 2 }, [loose("a1")])
  expect scheduler.enqueue(loose("a1")) fails :duplicate_task(_)
  expect scheduler.enqueue(loose("z1")) fails :unknown_group(_)
  expect play(edit scheduler, 1) == ["a1 -- | -- --"]
}
