// A resident's share of a core, while other groups come and go.
import coresched { GroupId, Machine, Scheduler, Task, TaskId, Weight }
import random
import ./helpers { hold }

const resident = GroupId(-1)

fn with_resident(machine: Machine, weight: Weight = 1) -> Scheduler {
  var scheduler = Scheduler(machine)
  scheduler.add_group(resident, weight)
  scheduler.enqueue(Task { id: TaskId(-1), group: resident })
  scheduler
}

// A build has a group of its own, with the same number as its task.
fn start_build(edit scheduler: Scheduler, number: Int, weight: Weight = 1, stop_ticks: Size = 0) {
  scheduler.add_group(GroupId(number), weight)
  scheduler.enqueue(Task { id: TaskId(number), group: GroupId(number), stop_ticks })
}

fn end_build(edit scheduler: Scheduler, number: Int) {
  scheduler.dequeue(TaskId(number))
  _ = scheduler.remove_group(GroupId(number))
}

test "a visitor that waits and leaves doesn't starve a resident" {
  (weight, least) = each((1, 300), (99, 800))
  var scheduler = with_resident(Machine { slice_ticks: 4 }, u32(weight)), build = 0
  visit = Task { id: TaskId(-2), group: GroupId(-2) }
  scheduler.add_group(visit.group)
  start_build(edit scheduler, build)
  for _ in 0..25 {
    var turns = 0
    for _ in 0..1000 {
      holder = hold(edit scheduler)
      scheduler.enqueue(visit)
      for _ in 1..4 { expect hold(edit scheduler) == holder }
      scheduler.dequeue(visit.id)
      if holder == resident {
        turns += 1
      } else {
        end_build(edit scheduler, build)
        build += 1
        start_build(edit scheduler, build)
      }
    }

    expect turns >= least
  }
}

data Build { number: Int, work_left: Int }

table Stream  | longest: Int | cancels_in_1000: Int | ids: Int {
  canceled    | 10           | 5                    | 1_000_000_000
  in_rotation | 10           | 5                    | 1000
  uncanceled  | 10           | 0                    | 1_000_000_000
  one_tick    | 1            | 0                    | 1_000_000_000
}

test "a resident holds a seventh of a core beside three short builds at a time" {
  set_time_limit(120s)
  stream = each(Stream.all)
  var scheduler = with_resident(Machine { slice_ticks: 10 }), rng = random.new(1)
  var builds = List<Build>(), started = 0
  for _ in 0..100 {
    var held = 0
    for _ in 0..10_000 {
      while builds.size < 3 {
        number = started % stream.ids
        start_build(edit scheduler, number)
        builds.push(Build { number, work_left: 1 + rng.below(stream.longest) })
        started += 1
      }

      holder = hold(edit scheduler)
      if holder == resident { held += 1 }
      for edit build in builds {
        if holder == GroupId(build.number) { build.work_left -= 1 }
        if rng.below(1000) < stream.cancels_in_1000 { build.work_left = 0 }
        if build.work_left == 0 { end_build(edit scheduler, build.number) }
      }

      builds.retain(build => build.work_left > 0)
    }

    expect 7 * held >= 10_000
  }
}
