import coresched { Account, GroupId, Machine, Scheduler, Task }
import ./helpers { a, account, b, c, play, start, task }

test "a group is removed, with its final account, once it has no tasks" {
  var scheduler = start(Machine {}, [task("a1"), task("b1")])
  _ = play(edit scheduler, 1)
  expect scheduler.remove_group(a) fails :busy_group(_)
  scheduler.dequeue(task("a1").id)
  expect scheduler.remove_group(a) == Account { ran: 1, unpaired_idle: 1 }
  expect scheduler.remove_group(a) fails :unknown_group(_)
  expect scheduler.enqueue(task("a1")) fails :unknown_group(_)
  expect play(edit scheduler, 1) == ["b1 --"]
}

test "a new group with an old id is a stranger, so the core is flushed for it" {
  var scheduler = start(Machine { flush_ticks: 1 }, [task("a1")])
  _ = play(edit scheduler, 3)
  scheduler.dequeue(task("a1").id)
  _ = scheduler.remove_group(a)
  scheduler.add_group(a)
  scheduler.enqueue(task("a1"))
  expect play(edit scheduler, 2) == ["!a --", "a1 --"]
  expect account(scheduler, a) == Account { ran: 1, changeover_idle: 1 }
}

// How a rival comes back after its turn: in its own group, in one that replaces it, or in a new one
// while the old one is kept.
type Comeback = kept | replaced | extra

// Counts the ticks that a light rival holds in each 1,000, if it leaves and comes back after every
// turn. The resident's task is followed by another each time that it has run for `work` ticks.
fn ticks_taken(comeback: Comeback, work: Int = Int.max_value()) -> List<Int> {
  var scheduler = Scheduler(Machine {}), taken = List.filled(4, 0), rival = task("b1")
  scheduler.add_group(a, weight: 99)
  scheduler.add_group(b)
  for name in ["a1", "b1"] { scheduler.enqueue(task(name)) }
  for now in 0..4000 {
    if scheduler.tick()[0].holder == a {
      if account(scheduler, a).ran % work == 0 {
        scheduler.dequeue(task("a1").id)
        scheduler.enqueue(task("a1"))
      }

      continue
    }

    taken[now / 1000] += 1
    scheduler.dequeue(rival.id)
    if comeback is :replaced { _ = scheduler.remove_group(rival.group) }
    if comeback is :extra { rival.group = GroupId(Int(rival.group) + 1) }
    if comeback is not :kept { scheduler.add_group(rival.group) }
    scheduler.enqueue(rival)
  }

  taken
}

// The first open question in NOTES.md is about the rest of this file.
test "a light group gains nothing by coming back, but a head start by being added again" {
  work = each(10, Int.max_value())
  expect ticks_taken(:kept, work) == [10, 10, 10, 10]
  expect ticks_taken(:replaced, work) == [47, 22, 18, 16]
}

test "each of a stream of new groups has a share of its own until it has paid for its turn" {
  expect ticks_taken(:extra) == [128, 125, 125, 125]
}

test "the next group to come pays the debt of one that was removed" {
  var scheduler = start(Machine {}, [Task { ..task("a1"), stop_ticks: 100 }, task("b1")])
  _ = play(edit scheduler, 101)
  scheduler.dequeue(task("a1").id)
  _ = scheduler.remove_group(a)
  _ = play(edit scheduler, 1000)
  scheduler.enqueue(task("c1"))
  expect play(edit scheduler, 100).find("c1 !c") == 51
  expect account(scheduler, c).ran == 25
}
