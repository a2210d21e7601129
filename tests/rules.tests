// The rules of NOTES.md, judged only from what a caller passes in and gets back. Rules 6 and 12,
// which are about shares, are in shares/rules.tests.
import coresched { Account, CoreTick, GroupId, Machine, Scheduler, Task, TaskId }
import random
import ./helpers { are_teammates, runners, turn_of }
import ./scripts { Call, Naming, group_count, make_calls, random_script }

fn left_waiting(queued: [Task], cores: [CoreTick]) -> List<Task> {
  running = cores.flat_map(runners).map(runner => runner.task)
  queued.filter(task => not running.has(task.id))
}

// The same tasks, each naming the core that it's on now.
fn located(queued: [Task], scheduler: Scheduler) -> List<Task> {
  queued.map(task => Task { ..task, core: scheduler.core_of(task.id) })
}

// The account of each group that a script may use.
fn accounts(scheduler: Scheduler) -> List<Account?> {
  List.filled_by(group_count, group => scheduler.account(GroupId(group)))
}

// One figure from each of those, or 0 for a group that has been removed.
fn figures(scheduler: Scheduler, figure: fn(Account) -> Int) -> List<Int> {
  accounts(scheduler).map(found => if found is some(account) { figure(account) } else { 0 })
}

test "1: strangers never share a core's tick, and a whole flush comes between them" (seed: u32) {
  script = random_script(seed, each(Naming.all), hands_over: each(false, true))
  var scheduler = Scheduler(script.machine), last_use = Map<Int, (GroupId, Int)>()
  var shown = Map<TaskId, (GroupId, Int)>()  // Each task's last tick, and its group then.
  var handed_at = Map<TaskId, Int>()         // When each was last handed over.
  for now, round in script.rounds {
    make_calls(edit scheduler, round.calls)
    for call in round.calls {
      if call is :hand_over(id, _) { handed_at[id] = now }
      if call is :dequeue(id) { _ = handed_at.swap_remove(id) }
    }

    for index, core in scheduler.tick() {
      for runner in runners(core) {
        task = round.queued.first_where(task => task.id == runner.task) else panic("not queued")

        // A task is only shown under another group while it's stopping there after a handover.
        // Of two handovers before one tick, the first may go through and the second wait.
        if task.group != runner.group {
          (was, last_tick) = shown[task.id]
          expect last_tick == now - 1
          expect was == runner.group or round.calls.has(:hand_over(task.id, runner.group))
          expect handed_at.get(task.id) is some(tick) and now < tick + task.stop_ticks
        }

        shown[task.id] = (runner.group, now)
        if last_use.get(index) is some((group, tick)) and group != runner.group {
          expect now > tick + script.machine.flush_ticks
        }

        last_use[index] = (runner.group, now)
      }
    }
  }
}

test "2: giving every task a partner changes nobody's turn" (seed: u32) {
  script = random_script(seed)
  var lone = Scheduler(script.machine), paired = Scheduler(script.machine)
  for round in script.rounds {
    for call in round.calls {
      match call {
        :enqueue(task) => {
          // A twin would change when a slow task is seated, and so how long each turn drains.
          prompt = Task { ..task, stop_ticks: 0 }
          lone.enqueue(prompt)
          make_calls(edit paired, [
            :enqueue(prompt),
            :enqueue(Task { ..prompt, id: twin(task.id) }),
          ])
        }
        :dequeue(id) => {
          lone.dequeue(id)
          make_calls(edit paired, [call, :dequeue(twin(id))])
        }
        else => {
          make_calls(edit lone, [call])
          make_calls(edit paired, [call])
        }
      }
    }

    expect lone.tick().map(running_group) == paired.tick().map(running_group)
  }
}

fn twin(id: TaskId) -> TaskId { TaskId(-1 - Int(id)) }

fn running_group(core: CoreTick) -> GroupId? { runners(core).first()?.group }

// The test above can't have slow tasks. This one can, since it only looks one tick ahead.
test "2: in any state, finding partners for some lone tasks changes nobody's place" (seed: u32) {
  script = random_script(seed)
  var scheduler = Scheduler(script.machine), rng = random.new(seed)
  for round in script.rounds {
    make_calls(edit scheduler, round.calls)
    var paired = copy scheduler
    for task in round.queued {
      is_alone = round.queued.count(other => are_teammates(task, other)) == 1
      if is_alone and rng.below(2) == 0 { paired.enqueue(Task { ..task, id: twin(task.id) }) }
    }

    expect scheduler.tick().map(turn_of) == paired.tick().map(turn_of)
  }
}

test "2: no task starts ahead of a friend that has waited longer" (seed: u32) {
  script = random_script(seed, each(Naming.all))
  var scheduler = Scheduler(script.machine), clock = 0

  // For the tasks that had no seat at home in the last tick.
  var waiting_since = Map<TaskId, Int>()
  for round in script.rounds {
    make_calls(edit scheduler, round.calls)
    for call in round.calls {
      clock += 1
      if call is :enqueue(task) { waiting_since[task.id] = clock }
    }

    clock += 1
    seated = scheduler.tick().flat_map(core => turn_of(core).2.keys())
    queued = located(round.queued, scheduler)
    for task in queued.filter(task => seated.has(task.id)) {
      since = waiting_since.swap_remove(task.id) else continue
      for friend in queued {
        if are_teammates(task, friend) and not seated.has(friend.id) {
          expect (waiting_since.get(friend.id) else clock) >= since
        }
      }
    }

    for task in round.queued {
      if not seated.has(task.id) { _ = waiting_since.get_or_insert(task.id, clock) }
    }
  }
}

// When nobody comes or goes, who is most deserving can be read off the timeline.
test "2: each turn goes to the group that has held the core least for its weight" (seed: u32) {
  var rng = random.new(seed)
  machine = Machine { slice_ticks: 1 + rng.below(3), flush_ticks: rng.below(3) }
  weights = List.filled_by(2 + rng.below(7), _ => 1 + rng.below(4))
  var scheduler = Scheduler(machine), held = List.filled(weights.size, 0)
  for group, weight in weights {
    scheduler.add_group(GroupId(group), u32(weight))
    for n in 0..1 + rng.below(3) {
      stop_ticks = max(rng.below(6) - 2, 0)
      scheduler.enqueue(Task { id: TaskId(10 * group + n), group: GroupId(group), stop_ticks })
    }
  }

  var slice_left = 0
  for _ in 0..200 {
    best = range_of(weights.size).min_by(group => held[group] * 12 / weights[group])
    core = scheduler.tick()[0]
    holder = Int(core.holder else panic("the core is vacant"))
    if slice_left == 0 and core.phase is :draining {
      expect holder != best and core.busy() > 0
    } else if slice_left == 0 {
      expect holder == best
      slice_left = machine.slice_ticks
    }

    if core.phase is :running {
      expect core.busy() > 0
      slice_left -= 1
    }

    held[holder] += 1
  }
}

fn range_of(size: Size) -> List<Int> { List.filled_by(size, index => index) }

test "3: each thread that a waiting task could have used is charged once" (seed: u32) {
  script = random_script(seed, each(Naming.all), hands_over: each(false, true))
  var scheduler = Scheduler(script.machine)
  for round in script.rounds {
    make_calls(edit scheduler, round.calls)
    var owed = figures(scheduler, account => account.forced_idle())
    cores = copy scheduler.tick()
    waiting = left_waiting(located(round.queued, scheduler), cores)
    for index, core in cores {
      lost = min(2 - runners(core).size, waiting.count(task => task.core == index))
      expect core.threads.count(thread => thread is :forced_idle(_)) == lost
      if core.holder is some(holder) { owed[Int(holder)] += lost }
    }

    expect figures(scheduler, account => account.forced_idle()) == owed
  }
}

test "4: no task runs alone while a friend that could join it waits" (seed: u32) {
  script = random_script(seed, each(Naming.all), hands_over: each(false, true))
  var scheduler = Scheduler(script.machine)
  for round in script.rounds {
    make_calls(edit scheduler, round.calls)
    cores = copy scheduler.tick()
    for task in left_waiting(located(round.queued, scheduler), cores) {
      for index, core in cores {
        can_join = task.core == index or (not task.is_pinned and task.stop_ticks == 0)
        if can_join and core.holder == task.group and core.phase is :running {
          expect runners(core).size == 2
        }
      }
    }
  }
}

test "5: borrowing only fills empty threads, and never runs a task twice" (seed: u32) {
  script = random_script(seed, each(Naming.all), hands_over: each(false, true))
  var borrower = Scheduler(script.machine)
  var plain = Scheduler(Machine { ..script.machine, borrows: false })
  for round in script.rounds {
    make_calls(edit borrower, round.calls)
    make_calls(edit plain, round.calls)
    cores = borrower.tick()
    running = cores.flat_map(runners).map(runner => runner.task)
    expect Set.of(running).size == running.size

    at_home = cores.map(core => runners(core).filter(runner => not runner.is_borrowed))
    expect at_home == plain.tick().map(runners)
  }
}

test "7: removing a group changes nothing that keeping it wouldn't" (seed: u32) {
  script = random_script(seed, each(Naming.all), hands_over: each(false, true))
  var tidy = Scheduler(script.machine), hoarder = Scheduler(script.machine)

  // Each group is given an id that has never been used, in place of the script's.
  var ids = Map<GroupId, GroupId>(), groups_added = 0
  for round in script.rounds {
    for call in round.calls {
      if call is :add_group(id, _) {
        ids[id] = GroupId(groups_added)
        groups_added += 1
      }

      renamed: Call = match call {
        :add_group(id, weight) => :add_group(ids[id], weight)
        :remove_group(id) => :remove_group(ids[id])
        :enqueue(task) => :enqueue(Task { ..task, group: ids[task.group] })
        :dequeue(_) => call
        :hand_over(id, group) => :hand_over(id, ids[group])
      }

      make_calls(edit tidy, [renamed])
      if call is not :remove_group(_) { make_calls(edit hoarder, [renamed]) }
    }

    expect tidy.tick() == hoarder.tick()
  }
}

test "8: no core is vacant while a movable task is left waiting" (seed: u32) {
  script = random_script(seed, :sometimes, hands_over: each(false, true))
  var scheduler = Scheduler(Machine { ..script.machine, borrows: each(true, false) })
  for round in script.rounds {
    make_calls(edit scheduler, round.calls)
    cores = copy scheduler.tick()
    if cores.all(core => core.phase is not :vacant) { continue }
    for index, core in cores {
      seated = turn_of(core).2
      waiting = round.queued.filter(task => {
        is_free = task.core is none and not task.is_pinned
        is_free and scheduler.core_of(task.id) == index and not seated.has(task.id)
      })

      expect waiting.all(task => core.phase is :flushing and core.holder == task.group)
      expect waiting.size <= 2
    }
  }
}

test "9: only free tasks move, each is counted, and each runs before it moves again" (seed: u32) {
  script = random_script(seed, :sometimes, hands_over: each(false, true))
  var scheduler = Scheduler(script.machine), yet_to_run = Set<TaskId>()
  var groups = Map<TaskId, GroupId>()
  for round in script.rounds {
    make_calls(edit scheduler, round.calls)
    for call in round.calls {
      if call is :dequeue(id) { _ = yet_to_run.swap_remove(id) }
      if call is :enqueue(task) { groups[task.id] = task.group }
      if call is :hand_over(id, group) and groups[id] != group {
        groups[id] = group
        _ = yet_to_run.swap_remove(id)
      }
    }

    before = located(round.queued, scheduler)
    var moves = figures(scheduler, account => account.moves)
    cores = copy scheduler.tick()
    for at, task in round.queued {
      core = scheduler.core_of(task.id) else panic("a task was lost")
      expect task.core is none or task.core == core
      if before[at].core != core {
        expect not task.is_pinned and not yet_to_run.has(task.id)
        expect before.all(other => other.core != core) and cores[core].holder == task.group
        yet_to_run.add(task.id)
        moves[Int(task.group)] += 1
      }

      if turn_of(cores[core]).2.has(task.id) { _ = yet_to_run.swap_remove(task.id) }
    }

    expect figures(scheduler, account => account.moves) == moves
  }
}

// Its twin names every core, and is told of each move beforehand. There are no slow tasks, since a
// core that's draining picks differently if its stranger has already left.
test "9: a move gives every core the turns that leaving and joining before the tick would" (
  seed: u32,
) {
  script = random_script(seed, :sometimes)
  var scheduler = Scheduler(script.machine), by_hand = Scheduler(script.machine)
  for round in script.rounds {
    for call in round.calls {
      if call is :enqueue(task) {
        prompt = Task { ..task, stop_ticks: 0 }
        scheduler.enqueue(prompt)
        by_hand.enqueue(located([prompt], scheduler)[0])
      } else {
        make_calls(edit scheduler, [call])
        make_calls(edit by_hand, [call])
      }
    }

    turns = scheduler.tick().map(core => (core.phase, core.holder))
    for task in located(round.queued, scheduler) {
      if by_hand.core_of(task.id) == task.core { continue }
      by_hand.dequeue(task.id)
      by_hand.enqueue(Task { ..task, stop_ticks: 0 })
    }

    expect by_hand.tick().map(core => (core.phase, core.holder)) == turns
  }
}

test "10: a handover leaves every task on its core, and every account as it was" (seed: u32) {
  script = random_script(seed, each(Naming.all), hands_over: true)
  var scheduler = Scheduler(script.machine)
  for round in script.rounds {
    for call in round.calls {
      before = (located(round.queued, scheduler), accounts(scheduler))
      make_calls(edit scheduler, [call])
      if call is :hand_over(..) {
        expect (located(round.queued, scheduler), accounts(scheduler)) == before
      }
    }

    _ = scheduler.tick()
    expect located(round.queued, scheduler).all(task => task.core is not none)
  }
}

// A slow task's place on the machine, and how many more ticks have to show it as stopping there.
data Notice { core: Int, thread: Int, ticks_left: Int }

test "11: a task is shown as stopping for all of its stop ticks before it loses its thread" (
  seed: u32,
) {
  script = random_script(seed, each(Naming.all), hands_over: each(false, true))
  var scheduler = Scheduler(script.machine), notices = Map<TaskId, Notice>()
  for round in script.rounds {
    make_calls(edit scheduler, round.calls)
    for call in round.calls {
      if call is :dequeue(id) { _ = notices.swap_remove(id) }
    }

    cores = copy scheduler.tick()
    for id, notice in notices {
      expect cores[notice.core].threads[notice.thread].runner()?.task == id
    }

    for core, tick in cores {
      for thread, activity in tick.threads {
        runner = activity.runner() else continue
        task = round.queued.first_where(task => task.id == runner.task) else panic("not queued")

        // It isn't stopping in its first tick on the thread, and once it is, it goes on.
        left = notices.swap_remove(task.id)?.ticks_left
        if left != task.stop_ticks { expect runner.is_stopping == (left is not none) }
        ticks_left = (left else task.stop_ticks) - Int(runner.is_stopping)
        if ticks_left > 0 { notices[task.id] = Notice { core, thread, ticks_left } }
      }
    }
  }
}
