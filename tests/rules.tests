// The rules of NOTES.md, judged only from what a caller passes in and gets back.
import coresched { Account, CoreTick, GroupId, Machine, Phase, Runner, Scheduler, Task, TaskId }
import random { Rng }
import ./helpers { follow, join, leave, numbered }
import ./scripts { Call, Naming, group_count, make_calls, random_script }

fn runners(core: CoreTick) -> List<Runner> { core.threads.filter_map(thread => thread.runner()) }

fn left_waiting(queued: [Task], cores: [CoreTick]) -> List<Task> {
  running = cores.flat_map(runners).map(runner => runner.task)
  queued.filter(task => not running.has(task.id))
}

// The same tasks, each naming the core that it's on now.
fn located(queued: [Task], scheduler: Scheduler) -> List<Task> {
  queued.map(task => Task { ..task, core: scheduler.core_of(task.id) })
}

// The account of each group that a script may use.
fn accounts(scheduler: Scheduler) -> List<Account?> {
  List.filled_by(group_count, group => scheduler.account(GroupId(group)))
}

// One figure from each of those, or 0 for a group that has been removed.
fn figures(scheduler: Scheduler, figure: fn(Account) -> Int) -> List<Int> {
  accounts(scheduler).map(found => if found is some(account) { figure(account) } else { 0 })
}

test "1: strangers never share a core's tick, and a whole flush comes between them" (seed: u32) {
  script = random_script(seed, each(Naming.all), hands_over: each(false, true))
  var scheduler = Scheduler(script.machine), last_use = Map<Int, (GroupId, Int)>()
  var shown = Map<TaskId, (GroupId, Int)>()  // Each task's last tick, and its group then.
  var handed_at = Map<TaskId, Int>()         // When each was last handed over.
  for now, round in script.rounds {
    make_calls(edit scheduler, round.calls)
    for call in round.calls {
      if call is :hand_over(id, _) { handed_at[id] = now }
      if call is :dequeue(id) { _ = handed_at.swap_remove(id) }
    }

    for index, core in scheduler.tick() {
      for runner in runners(core) {
        task = round.queued.first_where(task => task.id == runner.task) else panic("not queued")

        // A task is only shown under another group while it's stopping there after a handover.
        // Of two handovers before one tick, the first may go through and the second wait.
        if task.group != runner.group {
          (was, last_tick) = shown[task.id]
          expect last_tick == now - 1
          expect was == runner.group or round.calls.has(:hand_over(task.id, runner.group))
          expect handed_at.get(task.id) is some(tick) and now < tick + task.stop_ticks
        }

        shown[task.id] = (runner.group, now)
        if last_use.get(index) is some((group, tick)) and group != runner.group {
          expect now > tick + script.machine.flush_ticks
        }

        last_use[index] = (runner.group, now)
      }
    }
  }
}

test "2: giving every task a partner changes nobody's turn" (seed: u32) {
  script = random_script(seed)
  var lone = Scheduler(script.machine), paired = Scheduler(script.machine)
  for round in script.rounds {
    for call in round.calls {
      match call {
        :enqueue(task) => {
          // A twin would change when a slow task is seated, and so how long each turn drains.
          prompt = Task { ..task, stop_ticks: 0 }
          lone.enqueue(prompt)
          make_calls(edit paired, [
            :enqueue(prompt),
            :enqueue(Task { ..prompt, id: twin(task.id) }),
          ])
        }
        :dequeue(id) => {
          lone.dequeue(id)
          make_calls(edit paired, [call, :dequeue(twin(id))])
        }
        else => {
          make_calls(edit lone, [call])
          make_calls(edit paired, [call])
        }
      }
    }

    expect lone.tick().map(running_group) == paired.tick().map(running_group)
  }
}

fn twin(id: TaskId) -> TaskId { TaskId(-1 - Int(id)) }

fn running_group(core: CoreTick) -> GroupId? { runners(core).first()?.group }

// The test above can't have slow tasks. This one can, since it only looks one tick ahead.
test "2: in any state, finding partners for some lone tasks changes nobody's place" (seed: u32) {
  script = random_script(seed)
  var scheduler = Scheduler(script.machine), rng = random.new(seed)
  for round in script.rounds {
    make_calls(edit scheduler, round.calls)
    var paired = copy scheduler
    for task in round.queued {
      is_alone = round.queued.count(other => are_teammates(task, other)) == 1
      if is_alone and rng.below(2) == 0 { paired.enqueue(Task { ..task, id: twin(task.id) }) }
    }

    expect scheduler.tick().map(turn_of) == paired.tick().map(turn_of)
  }
}

fn are_teammates(a: Task, b: Task) -> Bool { a.group == b.group and a.core == b.core }

// Who holds the core, and which of its own tasks run, apart from twins.
fn turn_of(core: CoreTick) -> (Phase, GroupId?, Set<TaskId>) {
  own = runners(core).filter(runner => not runner.is_borrowed and Int(runner.task) >= 0)
  (core.phase, core.holder, Set.of(own.map(runner => runner.task)))
}

test "2: no task starts ahead of a friend that has waited longer" (seed: u32) {
  script = random_script(seed, each(Naming.all))
  var scheduler = Scheduler(script.machine), clock = 0

  // For the tasks that had no seat at home in the last tick.
  var waiting_since = Map<TaskId, Int>()
  for round in script.rounds {
    make_calls(edit scheduler, round.calls)
    for call in round.calls {
      clock += 1
      if call is :enqueue(task) { waiting_since[task.id] = clock }
    }

    clock += 1
    seated = scheduler.tick().flat_map(core => turn_of(core).2.keys())
    queued = located(round.queued, scheduler)
    for task in queued.filter(task => seated.has(task.id)) {
      since = waiting_since.swap_remove(task.id) else continue
      for friend in queued {
        if are_teammates(task, friend) and not seated.has(friend.id) {
          expect (waiting_since.get(friend.id) else clock) >= since
        }
      }
    }

    for task in round.queued {
      if not seated.has(task.id) { _ = waiting_since.get_or_insert(task.id, clock) }
    }
  }
}

// When nobody comes or goes, who is most deserving can be read off the timeline.
test "2: each turn goes to the group that has held the core least for its weight" (seed: u32) {
  var rng = random.new(seed)
  machine = Machine { slice_ticks: 1 + rng.below(3), flush_ticks: rng.below(3) }
  weights = List.filled_by(2 + rng.below(7), _ => 1 + rng.below(4))
  var scheduler = Scheduler(machine), held = List.filled(weights.size, 0)
  for group, weight in weights {
    scheduler.add_group(GroupId(group), u32(weight))
    for n in 0..1 + rng.below(3) {
      stop_ticks = max(rng.below(6) - 2, 0)
      scheduler.enqueue(Task { id: TaskId(10 * group + n), group: GroupId(group), stop_ticks })
    }
  }

  var slice_left = 0
  for _ in 0..200 {
    best = range_of(weights.size).min_by(group => held[group] * 12 / weights[group])
    core = scheduler.tick()[0]
    holder = Int(core.holder else panic("the core is vacant"))
    if slice_left == 0 and core.phase is :draining {
      expect holder != best and core.busy() > 0
    } else if slice_left == 0 {
      expect holder == best
      slice_left = machine.slice_ticks
    }

    if core.phase is :running {
      expect core.busy() > 0
      slice_left -= 1
    }

    held[holder] += 1
  }
}

fn range_of(size: Size) -> List<Int> { List.filled_by(size, index => index) }

test "3: each thread that a waiting task could have used is charged once" (seed: u32) {
  script = random_script(seed, each(Naming.all), hands_over: each(false, true))
  var scheduler = Scheduler(script.machine)
  for round in script.rounds {
    make_calls(edit scheduler, round.calls)
    var owed = figures(scheduler, account => account.forced_idle())
    cores = copy scheduler.tick()
    waiting = left_waiting(located(round.queued, scheduler), cores)
    for index, core in cores {
      lost = min(2 - runners(core).size, waiting.count(task => task.core == index))
      expect core.threads.count(thread => thread is :forced_idle(_)) == lost
      if core.holder is some(holder) { owed[Int(holder)] += lost }
    }

    expect figures(scheduler, account => account.forced_idle()) == owed
  }
}

test "4: no task runs alone while a friend that could join it waits" (seed: u32) {
  script = random_script(seed, each(Naming.all), hands_over: each(false, true))
  var scheduler = Scheduler(script.machine)
  for round in script.rounds {
    make_calls(edit scheduler, round.calls)
    cores = copy scheduler.tick()
    for task in left_waiting(located(round.queued, scheduler), cores) {
      for index, core in cores {
        can_join = task.core == index or (not task.is_pinned and task.stop_ticks == 0)
        if can_join and core.holder == task.group and core.phase is :running {
          expect runners(core).size == 2
        }
      }
    }
  }
}

test "5: borrowing only fills empty threads, and never runs a task twice" (seed: u32) {
  script = random_script(seed, each(Naming.all), hands_over: each(false, true))
  var borrower = Scheduler(script.machine)
  var plain = Scheduler(Machine { ..script.machine, borrows: false })
  for round in script.rounds {
    make_calls(edit borrower, round.calls)
    make_calls(edit plain, round.calls)
    cores = borrower.tick()
    running = cores.flat_map(runners).map(runner => runner.task)
    expect Set.of(running).size == running.size

    at_home = cores.map(core => runners(core).filter(runner => not runner.is_borrowed))
    expect at_home == plain.tick().map(runners)
  }
}

test "6: a lone task keeps its share, however the others come and go" (seed: u32) {
  var rng = random.new(seed), is_queued = [false; 12]
  machine = Machine { slice_ticks: 1 + rng.below(4), flush_ticks: rng.below(3) }
  rivals = 1 + rng.below(3)
  task_ids = rivals * (1 + rng.below(4))
  stop_ticks = rng.below(3)
  resident = GroupId(rivals)

  var scheduler = Scheduler(machine), held = 0
  for group in 0..=rivals { scheduler.add_group(GroupId(group)) }
  scheduler.enqueue(Task { id: TaskId(-1), group: resident })
  for ticks in 1..=600 {
    // One of the rivals' tasks leaves, and usually comes straight back.
    id = rng.below(task_ids)
    if is_queued[id] { scheduler.dequeue(TaskId(id)) }
    is_queued[id] = rng.below(8) > 0
    if is_queued[id] {
      scheduler.enqueue(Task { id: TaskId(id), group: GroupId(id % rivals), stop_ticks })
    }

    if scheduler.tick()[0].holder == resident { held += 1 }
    longest_turn = machine.flush_ticks + machine.slice_ticks + stop_ticks
    expect held + longest_turn >= ticks / (rivals + 1)
  }
}

test "6: a lone task keeps its share, however the others hand tasks to each other" (seed: u32) {
  var rng = random.new(seed)
  machine = Machine { slice_ticks: 1 + rng.below(4), flush_ticks: rng.below(2) }
  rivals = 2 + rng.below(3)
  task_ids = 1 + rng.below(2 * rivals)
  stop_ticks = rng.below(12)
  resident = GroupId(rivals)

  var scheduler = Scheduler(machine), held = 0
  for group in 0..=rivals { scheduler.add_group(GroupId(group)) }
  scheduler.enqueue(Task { id: TaskId(-1), group: resident })
  for id in 0..task_ids {
    scheduler.enqueue(Task { id: TaskId(id), group: GroupId(id % rivals), stop_ticks })
  }

  for ticks in 1..=600 {
    core = scheduler.tick()[0]
    if core.holder == resident { held += 1 }
    longest_turn = machine.flush_ticks + machine.slice_ticks + stop_ticks
    expect held + longest_turn >= ticks / (rivals + 1)

    // A running task is passed on, and its group is usually given another at once.
    runner = runners(core).first() else continue
    if runner.group == resident { continue }
    scheduler.hand_over(runner.task, GroupId(rng.below(rivals)))
    if rng.below(4) > 0 {
      scheduler.hand_over(TaskId(rng.below(task_ids)), runner.group)
    }
  }
}

// This leaves out the group that holds a core, whose turn would end.
test "6: taking out a group's waiting task and putting it back changes nobody's turn" (seed: u32) {
  script = random_script(seed)
  var steady = Scheduler(script.machine), restless = Scheduler(script.machine)
  var rng = random.new(seed), holders = List<GroupId?>.filled(script.machine.cores, none)
  for round in script.rounds {
    make_calls(edit steady, round.calls)
    make_calls(edit restless, round.calls)
    movers = round.queued.filter(task => {
      is_alone = round.queued.count(other => are_teammates(task, other)) == 1
      is_alone
        and holders[task.core else panic("it names a core")] != task.group
        and rng.below(2) == 0
    })

    for task in movers { restless.dequeue(task.id) }
    for task in movers { restless.enqueue(task) }
    cores = steady.tick()
    expect restless.tick().map(turn_of) == cores.map(turn_of)
    holders = cores.map(core => core.holder)
  }
}

// Pits a resident against rivals of other weights that keep leaving and coming back. Its own task
// may be followed by another at any time. It may fall behind its share by one turn for each rival.
test "6: a task keeps its weight's share, even if rivals are removed and added again" (
  seed: u32,
  are_replaced: Bool,
  has_short_tasks: Bool,
) {
  var rng = random.new(seed)
  machine = Machine { slice_ticks: 1 + rng.below(4), flush_ticks: rng.below(3) }
  rivals = 1 + rng.below(4)
  stop_ticks = rng.below(3)
  longest_turn = machine.flush_ticks + machine.slice_ticks + stop_ticks
  patience = 1 + rng.below(2 * longest_turn)
  resident = GroupId(rivals)

  var scheduler = Scheduler(machine), weights = List.filled(rivals + 1, 0)
  for group in 0..=rivals {
    weights[group] = any_weight(edit rng)
    join(edit scheduler, group, weights[group], stop_ticks)
  }

  var held = 0, deserved = 0.0
  for _ in 0..1500 {
    holder = scheduler.tick()[0].holder else panic("the core is vacant")
    if holder == resident { held += 1 }
    deserved += F64(weights[rivals]) / F64(weights.sum())
    expect F64(held + rivals * longest_turn) >= deserved

    if has_short_tasks and rng.below(patience) == 0 { follow(edit scheduler, rivals, stop_ticks) }

    // It's usually the rival that has just held the core, since that has the most to gain.
    if rng.below(patience) > 0 { continue }
    rival = if holder == resident or rng.below(4) == 0 { rng.below(rivals) } else { Int(holder) }
    if are_replaced {
      leave(edit scheduler, rival)
      weights[rival] = any_weight(edit rng)
      join(edit scheduler, rival, weights[rival], stop_ticks)
    } else {
      follow(edit scheduler, rival, stop_ticks)
    }
  }
}

// Being added again also costs a group its credit, a flush and its place in a tie. So this has no
// flushes, and only replaces the group that was added last, once it has missed a tick.
test "6: a group owes just the same on every core, whenever it's removed and added again" (
  seed: u32,
) {
  var rng = random.new(seed)
  machine = Machine { cores: 1 + rng.below(3), slice_ticks: 1 + rng.below(4) }
  last = 1 + rng.below(3)
  var kept = Scheduler(machine)
  weights = List.filled_by(last + 1, group => add_any_weight(edit kept, edit rng, group))
  var replaced = copy kept, queued = List<Task>(), is_removed = false
  for _ in 0..400 {
    var calls = List<Call>()
    group = GroupId(if rng.below(2) == 0 { last } else { rng.below(last) })
    is_last = group == GroupId(last)
    if queued.any(task => task.group == group) {
      if not is_last and rng.below(8) > 0 { continue }
      calls = queued.filter(task => task.group == group).map(task => Call.dequeue(task.id))
      queued.retain(task => task.group != group)
    } else if is_last and (is_removed or rng.below(2) == 0) {
      if is_removed {
        replaced.add_group(group, u32(weights[last]))
      } else {
        _ = replaced.remove_group(group)
      }

      is_removed = not is_removed
    } else {
      for core in 0..machine.cores {
        task = Task { id: TaskId(10 * Int(group) + core), group, core, stop_ticks: rng.below(9) }
        queued.push(task)
        calls.push(:enqueue(task))
      }
    }

    make_calls(edit kept, calls)
    make_calls(edit replaced, calls)
    for _ in 0..=rng.below(3) { expect replaced.tick() == kept.tick() }
  }
}

fn any_weight(edit rng: Rng) -> Int { [1, 1, 2, 3, 17, 1000][rng.below(6)] }

fn add_any_weight(edit scheduler: Scheduler, edit rng: Rng, group: Int) -> Int {
  weight = any_weight(edit rng)
  scheduler.add_group(GroupId(group), u32(weight))
  weight
}

// How a group's one task behaves. After holding the core for `work` ticks, or waiting for
// `patience`, it sleeps for `rest`.
data Habit { stop_ticks: Int, work: Int, patience: Int, rest: Int }

// The ticks since a group's task was enqueued, and how many of them it has held the core for.
data Stay { ticks: Int = 0, held: Int = 0 }

fn random_habit(edit rng: Rng) -> Habit {
  Habit {
    stop_ticks: [0, 0, 2, 9][rng.below(4)],
    work: 1 + rng.below([1, 15, 100][rng.below(3)]),
    patience: if rng.below(4) == 0 { 1 + rng.below(20) } else { Int.max_value() },
    rest: rng.below([2, 20, 200][rng.below(3)]),
  }
}

// What happened before a group came can cost it no more than a turn for each rival, and its own
// last turn if it has had one.
test "6: a group gets its share from the tick that it arrives or wakes, whoever has slept" (
  seed: u32,
) {
  var rng = random.new(seed)
  machine = Machine { slice_ticks: 1 + rng.below(4), flush_ticks: rng.below(3) }
  groups = 3 + rng.below(3)
  var scheduler = Scheduler(machine)
  weights = List.filled_by(groups, group => add_any_weight(edit scheduler, edit rng, group))
  var habits = List.filled_by(groups, _ => random_habit(edit rng))

  // The first group usually never sleeps, since that's when most can come to be owed to it.
  if rng.below(4) > 0 {
    habits[0] = Habit { ..habits[0], work: 2000, patience: 2000 }
  }

  turns = habits.map(habit => machine.flush_ticks + machine.slice_ticks + habit.stop_ticks)

  var wakes_at = List.filled_by(groups, group => if group < 2 { 0 } else { rng.below(1500) })
  var stays = List<Stay?>.filled(groups, none), may_owe = List.filled(groups, 0)
  for now in 0..2000 {
    for group, habit in habits {
      if wakes_at[group] != now { continue }
      scheduler.enqueue(numbered(group, habit.stop_ticks))
      stays[group] = Stay {}
    }

    holder = scheduler.tick()[0].holder
    for group, habit in habits {
      edit stay = stays[group] else continue
      stay.ticks += 1
      if holder == GroupId(group) { stay.held += 1 }
      rivals_turns = turns.sum() - turns[group]
      expect (stay.held + may_owe[group]) * weights.sum()
        >= (stay.ticks - rivals_turns) * weights[group]

      if stay.held < habit.work and stay.ticks < habit.patience { continue }
      if stay.held > 0 { may_owe[group] = turns[group] }
      scheduler.dequeue(TaskId(group))
      stays[group] = none
      wakes_at[group] = now + 1 + habit.rest
    }
  }
}

test "7: removing a group changes nothing that keeping it wouldn't" (seed: u32) {
  script = random_script(seed, each(Naming.all), hands_over: each(false, true))
  var tidy = Scheduler(script.machine), hoarder = Scheduler(script.machine)

  // Each group is given an id that has never been used, in place of the script's.
  var ids = Map<GroupId, GroupId>(), groups_added = 0
  for round in script.rounds {
    for call in round.calls {
      if call is :add_group(id, _) {
        ids[id] = GroupId(groups_added)
        groups_added += 1
      }

      renamed: Call = match call {
        :add_group(id, weight) => :add_group(ids[id], weight)
        :remove_group(id) => :remove_group(ids[id])
        :enqueue(task) => :enqueue(Task { ..task, group: ids[task.group] })
        :dequeue(_) => call
        :hand_over(id, group) => :hand_over(id, ids[group])
      }

      make_calls(edit tidy, [renamed])
      if call is not :remove_group(_) { make_calls(edit hoarder, [renamed]) }
    }

    expect tidy.tick() == hoarder.tick()
  }
}

test "8: no core is vacant while a movable task is left waiting" (seed: u32) {
  script = random_script(seed, :sometimes, hands_over: each(false, true))
  var scheduler = Scheduler(Machine { ..script.machine, borrows: each(true, false) })
  for round in script.rounds {
    make_calls(edit scheduler, round.calls)
    cores = copy scheduler.tick()
    if cores.all(core => core.phase is not :vacant) { continue }
    for index, core in cores {
      seated = turn_of(core).2
      waiting = round.queued.filter(task => {
        is_free = task.core is none and not task.is_pinned
        is_free and scheduler.core_of(task.id) == index and not seated.has(task.id)
      })

      expect waiting.all(task => core.phase is :flushing and core.holder == task.group)
      expect waiting.size <= 2
    }
  }
}

test "9: only free tasks move, each is counted, and each runs before it moves again" (seed: u32) {
  script = random_script(seed, :sometimes, hands_over: each(false, true))
  var scheduler = Scheduler(script.machine), yet_to_run = Set<TaskId>()
  var groups = Map<TaskId, GroupId>()
  for round in script.rounds {
    make_calls(edit scheduler, round.calls)
    for call in round.calls {
      if call is :dequeue(id) { _ = yet_to_run.swap_remove(id) }
      if call is :enqueue(task) { groups[task.id] = task.group }
      if call is :hand_over(id, group) and groups[id] != group {
        groups[id] = group
        _ = yet_to_run.swap_remove(id)
      }
    }

    before = located(round.queued, scheduler)
    var moves = figures(scheduler, account => account.moves)
    cores = copy scheduler.tick()
    for at, task in round.queued {
      core = scheduler.core_of(task.id) else panic("a task was lost")
      expect task.core is none or task.core == core
      if before[at].core != core {
        expect not task.is_pinned and not yet_to_run.has(task.id)
        expect before.all(other => other.core != core) and cores[core].holder == task.group
        yet_to_run.add(task.id)
        moves[Int(task.group)] += 1
      }

      if turn_of(cores[core]).2.has(task.id) { _ = yet_to_run.swap_remove(task.id) }
    }

    expect figures(scheduler, account => account.moves) == moves
  }
}

// Its twin names every core, and is told of each move beforehand. There are no slow tasks, since a
// core that's draining picks differently if its stranger has already left.
test "9: a move gives every core the turns that leaving and joining before the tick would" (
  seed: u32,
) {
  script = random_script(seed, :sometimes)
  var scheduler = Scheduler(script.machine), by_hand = Scheduler(script.machine)
  for round in script.rounds {
    for call in round.calls {
      if call is :enqueue(task) {
        prompt = Task { ..task, stop_ticks: 0 }
        scheduler.enqueue(prompt)
        by_hand.enqueue(located([prompt], scheduler)[0])
      } else {
        make_calls(edit scheduler, [call])
        make_calls(edit by_hand, [call])
      }
    }

    turns = scheduler.tick().map(core => (core.phase, core.holder))
    for task in located(round.queued, scheduler) {
      if by_hand.core_of(task.id) == task.core { continue }
      by_hand.dequeue(task.id)
      by_hand.enqueue(Task { ..task, stop_ticks: 0 })
    }

    expect by_hand.tick().map(core => (core.phase, core.holder)) == turns
  }
}

test "10: a handover leaves every task on its core, and every account as it was" (seed: u32) {
  script = random_script(seed, each(Naming.all), hands_over: true)
  var scheduler = Scheduler(script.machine)
  for round in script.rounds {
    for call in round.calls {
      before = (located(round.queued, scheduler), accounts(scheduler))
      make_calls(edit scheduler, [call])
      if call is :hand_over(..) {
        expect (located(round.queued, scheduler), accounts(scheduler)) == before
      }
    }

    _ = scheduler.tick()
    expect located(round.queued, scheduler).all(task => task.core is not none)
  }
}

// A slow task's place on the machine, and how many more ticks have to show it as stopping there.
data Notice { core: Int, thread: Int, ticks_left: Int }

test "11: a task is shown as stopping for all of its stop ticks before it loses its thread" (
  seed: u32,
) {
  script = random_script(seed, each(Naming.all), hands_over: each(false, true))
  var scheduler = Scheduler(script.machine), notices = Map<TaskId, Notice>()
  for round in script.rounds {
    make_calls(edit scheduler, round.calls)
    for call in round.calls {
      if call is :dequeue(id) { _ = notices.swap_remove(id) }
    }

    cores = copy scheduler.tick()
    for id, notice in notices {
      expect cores[notice.core].threads[notice.thread].runner()?.task == id
    }

    for core, tick in cores {
      for thread, activity in tick.threads {
        runner = activity.runner() else continue
        task = round.queued.first_where(task => task.id == runner.task) else panic("not queued")

        // It isn't stopping in its first tick on the thread, and once it is, it goes on.
        left = notices.swap_remove(task.id)?.ticks_left
        if left != task.stop_ticks { expect runner.is_stopping == (left is not none) }
        ticks_left = (left else task.stop_ticks) - Int(runner.is_stopping)
        if ticks_left > 0 { notices[task.id] = Notice { core, thread, ticks_left } }
      }
    }
  }
}
