// A resident's share of a core, while other groups come and go.
import coresched { GroupId, Machine, Scheduler, Task, TaskId, Weight }
import random { Rng }
import ./helpers { hold, join, leave, numbered }

const resident = -1

test "a visitor that waits and leaves doesn't starve a resident" {
  (weight, least) = each((1, 300), (99, 800))
  var scheduler = Scheduler(Machine { slice_ticks: 4 }), build = 0
  join(edit scheduler, resident, weight)
  visit = numbered(-2)
  scheduler.add_group(visit.group)
  join(edit scheduler, build)
  for _ in 0..25 {
    var turns = 0
    for _ in 0..1000 {
      holder = hold(edit scheduler)
      scheduler.enqueue(visit)
      for _ in 1..4 { expect hold(edit scheduler) == holder }
      scheduler.dequeue(visit.id)
      if holder == GroupId(resident) {
        turns += 1
      } else {
        leave(edit scheduler, build)
        build += 1
        join(edit scheduler, build)
      }
    }

    expect turns >= least
  }
}

data Build { number: Int, work_left: Int }

// Runs a tick, and ends each build that's done or is canceled. Returns whether the resident held
// the core.
fn play_builds(
  edit scheduler: Scheduler,
  edit builds: List<Build>,
  edit rng: Rng,
  cancels_one_in: Int?,
) -> Bool {
  holder = hold(edit scheduler)
  for edit build in builds {
    if holder == GroupId(build.number) { build.work_left -= 1 }
    if cancels_one_in is some(odds) and rng.below(odds) == 0 { build.work_left = 0 }
    if build.work_left == 0 { leave(edit scheduler, build.number) }
  }

  builds.retain(build => build.work_left > 0)
  holder == GroupId(resident)
}

table Stream  | longest: Int | cancels_one_in: Int? | ids: Int {
  canceled    | 10           | 200                  | 1_000_000_000
  in_rotation | 10           | 200                  | 1000
  uncanceled  | 10           | none                 | 1_000_000_000
  one_tick    | 1            | none                 | 1_000_000_000
}

test "a resident holds a seventh of a core beside three short builds at a time" {
  set_time_limit(120s)
  stream = each(Stream.all)
  var scheduler = Scheduler(Machine { slice_ticks: 10 }), rng = random.new(1)
  var builds = List<Build>(), started = 0
  join(edit scheduler, resident)
  for _ in 0..100 {
    var held = 0
    for _ in 0..10_000 {
      while builds.size < 3 {
        number = started % stream.ids
        join(edit scheduler, number)
        builds.push(Build { number, work_left: 1 + rng.below(stream.longest) })
        started += 1
      }

      if play_builds(edit scheduler, edit builds, edit rng, stream.cancels_one_in) { held += 1 }
    }

    expect 7 * held >= 10_000
  }
}

// Each of a stream of new ids has a share until it has paid, so the rivals may count about twice.
test "12: a resident keeps a steady share, however the others come and go" (seed: u32) {
  var rng = random.new(seed)
  machine = Machine { slice_ticks: 1 + rng.below(6), flush_ticks: rng.below(2) }
  rivals = 1 + rng.below(4)
  weight = [1, 3, 1000][rng.below(3)]
  stop_ticks = rng.below(3)
  longest = 1 + rng.below([1, 4, 20][rng.below(3)])
  ids = [rivals, 100, 1_000_000][rng.below(3)]
  (cancels_one_in, comes_one_in) = ([2, 20, 1000][rng.below(3)], 1 + rng.below(3))
  window = 50 * (rivals + 1) * (machine.flush_ticks + machine.slice_ticks + stop_ticks)

  var scheduler = Scheduler(machine), builds = List<Build>()
  join(edit scheduler, resident, weight)
  for _ in 0..5 {
    var held = 0
    for _ in 0..window {
      for _ in builds.size..rivals {
        number = rng.below(ids)
        if rng.below(comes_one_in) > 0 or builds.any(build => build.number == number) { continue }
        join(edit scheduler, number, weight, stop_ticks)
        builds.push(Build { number, work_left: 1 + rng.below(longest) })
      }

      if play_builds(edit scheduler, edit builds, edit rng, cancels_one_in) { held += 1 }
    }

    expect held * 2 * (rivals + 1) >= window
  }
}
