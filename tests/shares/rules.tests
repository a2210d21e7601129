// Rules 6 and 12 of NOTES.md, judged only from what a caller passes in and gets back.
import coresched { CoreTick, GroupId, Machine, Scheduler, Task, TaskId }
import random { Rng }
import ../helpers { are_teammates, follow, join, leave, numbered, runners, turn_of }
import ../scripts { Call, make_calls, random_script }
import ./builds { Build, play_builds, resident_number }

// One core, on which a resident's one task is up against rivals of its own weight. Their groups are
// numbered from 0, and the resident's comes last.
data Contest { machine: Machine, rivals: Int, stop_ticks: Size, ticks: Int = 0, held: Int = 0 }

fn Contest.resident(self) -> GroupId { GroupId(@rivals) }

fn Contest.start(self) -> Scheduler {
  var scheduler = Scheduler(@machine)
  for group in 0..=@rivals { scheduler.add_group(GroupId(group)) }
  scheduler.enqueue(Task { id: TaskId(-1), group: @resident() })
  scheduler
}

fn Contest.rival_task(self, id: Int) -> Task {
  Task { id: TaskId(id), group: GroupId(id % @rivals), stop_ticks: @stop_ticks }
}

// Runs a tick. The resident may be behind its share by one turn at most.
fn Contest.expect_share(edit self, edit scheduler: Scheduler) -> CoreTick {
  core = scheduler.tick()[0]
  @ticks += 1
  if core.holder == @resident() { @held += 1 }
  longest_turn = @machine.flush_ticks + @machine.slice_ticks + @stop_ticks
  expect @held + longest_turn >= @ticks / (@rivals + 1)
  core
}

test "6: a lone task keeps its share, however the others come and go" (seed: u32) {
  var rng = random.new(seed), is_queued = [false; 12]
  machine = Machine { slice_ticks: 1 + rng.below(4), flush_ticks: rng.below(3) }
  rivals = 1 + rng.below(3)
  task_ids = rivals * (1 + rng.below(4))
  var contest = Contest { machine, rivals, stop_ticks: rng.below(3) }
  var scheduler = contest.start()
  for _ in 0..600 {
    // One of the rivals' tasks leaves, and usually comes straight back.
    id = rng.below(task_ids)
    if is_queued[id] { scheduler.dequeue(TaskId(id)) }
    is_queued[id] = rng.below(8) > 0
    if is_queued[id] { scheduler.enqueue(contest.rival_task(id)) }
    _ = contest.expect_share(edit scheduler)
  }
}

test "6: a lone task keeps its share, however the others hand tasks to each other" (seed: u32) {
  var rng = random.new(seed)
  machine = Machine { slice_ticks: 1 + rng.below(4), flush_ticks: rng.below(2) }
  rivals = 2 + rng.below(3)
  task_ids = 1 + rng.below(2 * rivals)
  var contest = Contest { machine, rivals, stop_ticks: rng.below(12) }
  var scheduler = contest.start()
  for id in 0..task_ids { scheduler.enqueue(contest.rival_task(id)) }
  for _ in 0..600 {
    core = contest.expect_share(edit scheduler)

    // A running task is passed on, and its group is usually given another at once.
    runner = runners(core).first() else continue
    if runner.group == contest.resident() { continue }
    scheduler.hand_over(runner.task, GroupId(rng.below(rivals)))
    if rng.below(4) > 0 {
      scheduler.hand_over(TaskId(rng.below(task_ids)), runner.group)
    }
  }
}

// This leaves out the group that holds a core, whose turn would end.
test "6: taking out a group's waiting task and putting it back changes nobody's turn" (seed: u32) {
  script = random_script(seed)
  var steady = Scheduler(script.machine), restless = Scheduler(script.machine)
  var rng = random.new(seed), holders = List<GroupId?>.filled(script.machine.cores, none)
  for round in script.rounds {
    make_calls(edit steady, round.calls)
    make_calls(edit restless, round.calls)
    movers = round.queued.filter(task => {
      is_alone = round.queued.count(other => are_teammates(task, other)) == 1
      is_alone
        and holders[task.core else panic("it names a core")] != task.group
        and rng.below(2) == 0
    })

    for task in movers { restless.dequeue(task.id) }
    for task in movers { restless.enqueue(task) }
    cores = steady.tick()
    expect restless.tick().map(turn_of) == cores.map(turn_of)
    holders = cores.map(core => core.holder)
  }
}

// Pits a resident against rivals of other weights that keep leaving and coming back. Its own task
// may be followed by another at any time. It may fall behind its share by one turn for each rival.
test "6: a task keeps its weight's share, even if rivals are removed and added again" (
  seed: u32,
  are_replaced: Bool,
  has_short_tasks: Bool,
) {
  var rng = random.new(seed)
  machine = Machine { slice_ticks: 1 + rng.below(4), flush_ticks: rng.below(3) }
  rivals = 1 + rng.below(4)
  stop_ticks = rng.below(3)
  longest_turn = machine.flush_ticks + machine.slice_ticks + stop_ticks
  patience = 1 + rng.below(2 * longest_turn)
  resident = GroupId(rivals)

  var scheduler = Scheduler(machine), weights = List.filled(rivals + 1, 0)
  for group in 0..=rivals {
    weights[group] = any_weight(edit rng)
    join(edit scheduler, group, weights[group], stop_ticks)
  }

  var held = 0, deserved = 0.0
  for _ in 0..1500 {
    holder = scheduler.tick()[0].holder else panic("the core is vacant")
    if holder == resident { held += 1 }
    deserved += F64(weights[rivals]) / F64(weights.sum())
    expect F64(held + rivals * longest_turn) >= deserved

    if has_short_tasks and rng.below(patience) == 0 { follow(edit scheduler, rivals, stop_ticks) }

    // It's usually the rival that has just held the core, since that has the most to gain.
    if rng.below(patience) > 0 { continue }
    rival = if holder == resident or rng.below(4) == 0 { rng.below(rivals) } else { Int(holder) }
    if are_replaced {
      leave(edit scheduler, rival)
      weights[rival] = any_weight(edit rng)
      join(edit scheduler, rival, weights[rival], stop_ticks)
    } else {
      follow(edit scheduler, rival, stop_ticks)
    }
  }
}

// Being added again also costs a group its credit, a flush and its place in a tie. So this has no
// flushes, and only replaces the group that was added last, once it has missed a tick.
test "6: a group owes just the same on every core, whenever it's removed and added again" (
  seed: u32,
) {
  var rng = random.new(seed)
  machine = Machine { cores: 1 + rng.below(3), slice_ticks: 1 + rng.below(4) }
  last = 1 + rng.below(3)
  var kept = Scheduler(machine)
  weights = List.filled_by(last + 1, group => add_any_weight(edit kept, edit rng, group))
  var replaced = copy kept, queued = List<Task>(), is_removed = false
  for _ in 0..400 {
    var calls = List<Call>()
    group = GroupId(if rng.below(2) == 0 { last } else { rng.below(last) })
    is_last = group == GroupId(last)
    if queued.any(task => task.group == group) {
      if not is_last and rng.below(8) > 0 { continue }
      calls = queued.filter(task => task.group == group).map(task => Call.dequeue(task.id))
      queued.retain(task => task.group != group)
    } else if is_last and (is_removed or rng.below(2) == 0) {
      if is_removed {
        replaced.add_group(group, u32(weights[last]))
      } else {
        _ = replaced.remove_group(group)
      }

      is_removed = not is_removed
    } else {
      for core in 0..machine.cores {
        task = Task { id: TaskId(10 * Int(group) + core), group, core, stop_ticks: rng.below(9) }
        queued.push(task)
        calls.push(:enqueue(task))
      }
    }

    make_calls(edit kept, calls)
    make_calls(edit replaced, calls)
    for _ in 0..=rng.below(3) { expect replaced.tick() == kept.tick() }
  }
}

fn any_weight(edit rng: Rng) -> Int { [1, 1, 2, 3, 17, 1000][rng.below(6)] }

fn add_any_weight(edit scheduler: Scheduler, edit rng: Rng, group: Int) -> Int {
  weight = any_weight(edit rng)
  scheduler.add_group(GroupId(group), u32(weight))
  weight
}

// How a group's one task behaves. After holding the core for `work` ticks, or waiting for
// `patience`, it sleeps for `rest`.
data Habit { stop_ticks: Int, work: Int, patience: Int, rest: Int }

// The ticks since a group's task was enqueued, and how many of them it has held the core for.
data Stay { ticks: Int = 0, held: Int = 0 }

fn random_habit(edit rng: Rng) -> Habit {
  Habit {
    stop_ticks: [0, 0, 2, 9][rng.below(4)],
    work: 1 + rng.below([1, 15, 100][rng.below(3)]),
    patience: if rng.below(4) == 0 { 1 + rng.below(20) } else { Int.max_value() },
    rest: rng.below([2, 20, 200][rng.below(3)]),
  }
}

// What happened before a group came can cost it no more than a turn for each rival, and its own
// last turn if it has had one.
test "6: a group gets its share from the tick that it arrives or wakes, whoever has slept" (
  seed: u32,
) {
  var rng = random.new(seed)
  machine = Machine { slice_ticks: 1 + rng.below(4), flush_ticks: rng.below(3) }
  groups = 3 + rng.below(3)
  var scheduler = Scheduler(machine)
  weights = List.filled_by(groups, group => add_any_weight(edit scheduler, edit rng, group))
  var habits = List.filled_by(groups, _ => random_habit(edit rng))

  // The first group usually never sleeps, since that's when most can come to be owed to it.
  if rng.below(4) > 0 {
    habits[0] = Habit { ..habits[0], work: 2000, patience: 2000 }
  }

  turns = habits.map(habit => machine.flush_ticks + machine.slice_ticks + habit.stop_ticks)

  var wakes_at = List.filled_by(groups, group => if group < 2 { 0 } else { rng.below(1500) })
  var stays = List<Stay?>.filled(groups, none), may_owe = List.filled(groups, 0)
  for now in 0..2000 {
    for group, habit in habits {
      if wakes_at[group] != now { continue }
      scheduler.enqueue(numbered(group, habit.stop_ticks))
      stays[group] = Stay {}
    }

    holder = scheduler.tick()[0].holder
    for group, habit in habits {
      edit stay = stays[group] else continue
      stay.ticks += 1
      if holder == GroupId(group) { stay.held += 1 }
      rivals_turns = turns.sum() - turns[group]
      expect (stay.held + may_owe[group]) * weights.sum()
        >= (stay.ticks - rivals_turns) * weights[group]

      if stay.held < habit.work and stay.ticks < habit.patience { continue }
      if stay.held > 0 { may_owe[group] = turns[group] }
      scheduler.dequeue(TaskId(group))
      stays[group] = none
      wakes_at[group] = now + 1 + habit.rest
    }
  }
}

// Each of a stream of new ids has a share until it has paid, so the rivals may count about twice.
test "12: a resident keeps a steady share, however the others come and go" (seed: u32) {
  var rng = random.new(seed)
  machine = Machine { slice_ticks: 1 + rng.below(6), flush_ticks: rng.below(2) }
  rivals = 1 + rng.below(4)
  weight = [1, 3, 1000][rng.below(3)]
  stop_ticks = rng.below(3)
  longest = 1 + rng.below([1, 4, 20][rng.below(3)])
  ids = [rivals, 100, 1_000_000][rng.below(3)]
  (cancels_one_in, comes_one_in) = ([2, 20, 1000][rng.below(3)], 1 + rng.below(3))
  window = 50 * (rivals + 1) * (machine.flush_ticks + machine.slice_ticks + stop_ticks)

  var scheduler = Scheduler(machine), builds = List<Build>()
  join(edit scheduler, resident_number, weight)
  for _ in 0..5 {
    var held = 0
    for _ in 0..window {
      for _ in builds.size..rivals {
        number = rng.below(ids)
        if rng.below(comes_one_in) > 0 or builds.any(build => build.number == number) { continue }
        join(edit scheduler, number, weight, stop_ticks)
        builds.push(Build { number, work_left: 1 + rng.below(longest) })
      }

      if play_builds(edit scheduler, edit builds, edit rng, cancels_one_in) { held += 1 }
    }

    expect held * 2 * (rivals + 1) >= window
  }
}
