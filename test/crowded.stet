// Places, moves and hands over tasks while a million others wait. Each run takes well under a
// second, and would take many minutes if a call searched through the waiting tasks.
import coresched { GroupId, Machine, Scheduler, Task, TaskId }

const crowd = 1_000_000
const rounds = 100_000
const time_limit = 30s
const resident = GroupId(0)
const visitor = GroupId(1)

type Crowd = named | pinned | movable
type Fault { what: Text }

Fault is Shown {
  fn text(self) -> Text { @what }
}

// Two cores. The crowd is all on core 0, since a very heavy group held core 1 while it was placed.
fn crowded(kind: Crowd) -> Scheduler {
  var scheduler = Scheduler(Machine { cores: 2 })
  scheduler.add_group(resident)
  scheduler.add_group(visitor, weight: u32.max_value())
  scheduler.enqueue(Task { id: TaskId(-1), group: visitor, core: 1 })
  for id in 0..crowd {
    core: Int? = if kind is :named { 0 } else { none }
    scheduler.enqueue(Task { id: TaskId(id), group: resident, core, is_pinned: kind is :pinned })
  }

  scheduler.dequeue(TaskId(-1))
  scheduler
}

// Places a task of the crowd's own group behind it, and has the empty core take what it can.
fn play_round(edit scheduler: Scheduler, id: TaskId) {
  scheduler.enqueue(Task { id: TaskId(-1), group: visitor, core: 1 })
  scheduler.enqueue(Task { id, group: resident })
  scheduler.dequeue(TaskId(-1))
  for _ in 0..2 {
    for thread in copy scheduler.tick()[1].threads {
      if thread is :runs(runner) and not runner.is_borrowed { scheduler.dequeue(runner.task) }
    }
  }
}

// Hands each task of the crowd to the visitor, from the back of the line, with a tick after each.
fn hand_over_all(kind: Crowd) {
  var scheduler = crowded(kind)
  start = Clock.monotonic()
  for id in reverse 0..crowd {
    scheduler.hand_over(TaskId(id), visitor)
    _ = scheduler.tick()
    if Clock.monotonic() - start > time_limit {
      fail Fault { what: "a {kind.name} crowd still had {id} tasks to hand over" }
    }
  }

  _ = scheduler.remove_group(resident)
  Console.print("{kind.name}: {crowd} handovers in {Clock.monotonic() - start}")
}

fn main() {
  for kind in Crowd.all {
    var scheduler = crowded(kind)
    start = Clock.monotonic()
    for round in 0..rounds {
      play_round(edit scheduler, TaskId(crowd + round))
      if Clock.monotonic() - start > time_limit {
        fail Fault { what: "a {kind.name} crowd allowed only {round} rounds" }
      }
    }

    moves = scheduler.account(resident)?.moves else panic("the group was added")
    if moves != rounds * (if kind is :movable { 4 } else { 1 }) {
      fail Fault { what: "a {kind.name} crowd gave {moves} moves" }
    }

    Console.print("{kind.name}: {moves} moves in {Clock.monotonic() - start}")
    hand_over_all(kind)
  }
}
