// The shares of a resident and of newcomers, while a stream of other groups comes and goes.
import coresched { GroupId, Machine, Scheduler }
import random
import ../helpers {
  a, account, c, dequeue, hold, join, leave, numbered, overstayed, play, task, weighted,
}
import ./builds { Build, play_builds, resident_number }

test "a visitor that waits and leaves doesn't starve a resident" {
  (weight, least) = each((1, 300), (99, 800))
  var scheduler = Scheduler(Machine { slice_ticks: 4 }), build = 0
  join(edit scheduler, resident_number, weight)
  visit = numbered(-2)
  scheduler.add_group(visit.group)
  join(edit scheduler, build)
  for _ in 0..25 {
    var turns = 0
    for _ in 0..1000 {
      holder = hold(edit scheduler)
      scheduler.enqueue(visit)
      for _ in 1..4 { expect hold(edit scheduler) == holder }
      scheduler.dequeue(visit.id)
      if holder == GroupId(resident_number) {
        turns += 1
      } else {
        leave(edit scheduler, build)
        build += 1
        join(edit scheduler, build)
      }
    }

    expect turns >= least
  }
}

table Stream  | longest: Int | cancels_one_in: Int? | ids: Int {
  canceled    | 10           | 200                  | 1_000_000_000
  in_rotation | 10           | 200                  | 1000
  uncanceled  | 10           | none                 | 1_000_000_000
  one_tick    | 1            | none                 | 1_000_000_000
}

test "a resident holds a seventh of a core beside three short builds at a time" {
  set_time_limit(120s)
  stream = each(Stream.all)
  var scheduler = Scheduler(Machine { slice_ticks: 10 }), rng = random.new(1)
  var builds = List<Build>(), started = 0
  join(edit scheduler, resident_number)
  for _ in 0..100 {
    var held = 0
    for _ in 0..10_000 {
      while builds.size < 3 {
        number = started % stream.ids
        join(edit scheduler, number)
        builds.push(Build { number, work_left: 1 + rng.below(stream.longest) })
        started += 1
      }

      if play_builds(edit scheduler, edit builds, edit rng, stream.cancels_one_in) { held += 1 }
    }

    expect 7 * held >= 10_000
  }
}

// How a rival comes back after its turn: whether its old group is removed, and under which id.
table Comeback | is_removed: Bool | has_new_id: Bool {
  kept         | false            | false
  added_again  | true             | false
  replaced     | true             | true
  extra        | false            | true
}

// Counts the ticks that a light rival holds in each 1,000, if it leaves and comes back after every
// turn. The resident's task is followed by another each time that it has run for `work` ticks.
fn ticks_taken(comeback: Comeback, work: Int = Int.max_value()) -> List<Int> {
  var taken = List.filled(4, 0), rival = task("b1")
  var scheduler = weighted(Machine {}, [99, 1], [task("a1"), rival])
  for now in 0..4000 {
    if scheduler.tick()[0].holder == a {
      if account(scheduler, a).ran % work == 0 {
        dequeue(edit scheduler, ["a1"])
        scheduler.enqueue(task("a1"))
      }

      continue
    }

    taken[now / 1000] += 1
    scheduler.dequeue(rival.id)
    if comeback.is_removed { _ = scheduler.remove_group(rival.group) }
    if comeback.has_new_id { rival.group = GroupId(Int(rival.group) + 1) }
    if comeback is not :kept { scheduler.add_group(rival.group) }
    scheduler.enqueue(rival)
  }

  taken
}

test "a light group gains nothing by coming back, or by being removed and added again" {
  comeback = each(Comeback.kept, :added_again)
  expect ticks_taken(comeback, work: each(10, Int.max_value())) == [10, 10, 10, 10]
}

test "each of a stream of new groups has a share of its own until it has paid for its turn" {
  comeback = each(Comeback.extra, :replaced)
  expect ticks_taken(comeback, work: each(10, Int.max_value())) == [128, 125, 125, 125]
}

test "a newcomer doesn't pay for a turn that a removed group overstayed long ago" {
  var scheduler = overstayed(100)
  dequeue(edit scheduler, ["a1"])
  for group in [a, c] { _ = scheduler.remove_group(group) }
  _ = play(edit scheduler, 1000)
  newcomer = each(c, a)
  join(edit scheduler, Int(newcomer))
  expect first_turn_and_share(edit scheduler, newcomer, 100) == (1, 50)
}

test "a newcomer doesn't pay for a hundred short builds whose groups were removed" {
  var scheduler = weighted(Machine { slice_ticks: 10 }, [100], [task("a1")])
  for number in 100..200 {
    join(edit scheduler, number)
    while account(scheduler, GroupId(number)).ran < 10 { _ = scheduler.tick() }
    leave(edit scheduler, number)
    for _ in 0..2000 { _ = scheduler.tick() }
  }

  join(edit scheduler, Int(c), weight: 100)
  expect first_turn_and_share(edit scheduler, c, 1000) == (10, 500)
}

// Runs some ticks, and returns how many a group waited through at first, and how many it held.
fn first_turn_and_share(edit scheduler: Scheduler, group: GroupId, ticks: Size) -> (Int, Int) {
  holders = List.filled_by(ticks, _ => hold(edit scheduler))
  (holders.find(group) else ticks, holders.count(holder => holder == group))
}
