// A plain version of the scheduler. It has no indexes and no running counts: it searches one list
// of tasks for everything, and works out phases from the clock.
import coresched { Activity, GroupId, Machine, Phase, Runner, Scheduler, Task, TaskId }
import ./scripts { Call, Naming, make_calls, random_script }

const one_tick = 720_720_000_000_000_000

data PlainTask {
  task: Task,
  core: Int,
  waiting_since: Int,
  thread: Int? = none,
  stops_at: Int? = none,
  heir: GroupId? = none,  // The group that it will be handed to once it has stopped.
}

data PlainGroup {
  id: GroupId,
  weight: Int,
  added: Int,
  held: List<i128>,        // Its pass on each core, times its weight.
  has_wanted: List<Bool>,  // Whether it has had a task on each core in the last tick, or since.
  last_core: Int? = none,
  moves: Int = 0,
}

fn PlainGroup.pass(self, core: Int) -> i128 { @held[core] / @weight }

data PlainTurn { group: GroupId, runs_from: Int, runs_until: Int }

data PlainCore { turn: PlainTurn? = none, fair_pass: i128 = 0, last_used_by: Int? = none }

data Model {
  machine: Machine,
  cores: List<PlainCore>,
  groups: List<PlainGroup> = [],
  tasks: List<PlainTask> = [],
  now: Int = 0,
  stamp: Int = 0,
}

fn Model.apply(edit self, call: Call) {
  @stamp += 1
  match call {
    :add_group(id, weight) => {
      held = List.filled_by(@cores.size, core => {
        debt = @debt(id, core)
        @cores[core].fair_pass * weight + if debt > 0 { max(debt, i128(weight)) } else { 0 }
      })

      has_wanted = List.filled(@cores.size, false)
      @groups.retain(group => group.id != id)
      @groups.push(PlainGroup { id, weight, added: @stamp, held, has_wanted })
    }
    :remove_group(id) => {}  // It's as if the group had been kept with no tasks.
    :enqueue(task) => {
      core = task.core else @place(task.group)
      @join(task.group, core)
      @tasks.push(PlainTask { task, core, waiting_since: @stamp })
    }
    :dequeue(id) => {
      leaver = @leave(id)
      @group(leaver.heir else leaver.task.group).last_core = leaver.core
    }
    :hand_over(id, group) => @hand_over(id, group)
  }
}

fn Model.entry(self, id: TaskId) -> edit PlainTask {
  @tasks.first_where(entry => entry.task.id == id) else panic("no such task")
}

fn Model.leave(edit self, id: TaskId) -> PlainTask {
  leaver = @entry(id)
  @tasks.retain(entry => entry.task.id != id)
  for core in 0..@cores.size {
    if @cores[core].turn is some(turn) and not @wants(turn.group, core) { @cores[core].turn = none }
  }

  leaver
}

fn Model.hand_over(edit self, id: TaskId, group: GroupId) {
  PlainTask { task, core, thread, stops_at, heir, .. } = @entry(id)
  if group == (heir else task.group) { return }
  @entry(id).heir = none
  if group == task.group { return }

  due = stops_at else @now + task.stop_ticks
  is_slow = thread is not none and due > @now
  friends = @tasks.count(entry => entry.core == core and entry.task.group == task.group)
  if is_slow and (friends > 1 or @machine.flush_ticks > 0 or @debt(group, core) > 0) {
    @entry(id) = PlainTask { ..@entry(id), stops_at: due, heir: group }
    return
  }

  _ = @leave(id)
  @join(group, core)
  @tasks.push(PlainTask { task: Task { ..task, group }, core, waiting_since: @stamp })
  if is_slow {
    @entry(id) = PlainTask { ..@entry(id), thread, stops_at: due }
    @cores[core].turn = PlainTurn { group, runs_from: @now, runs_until: @now }
  }
}

// Each handover that waited is made as if it had only just been asked for.
fn Model.finish_handovers(edit self) {
  stopped = @tasks.filter(entry => entry.stops_at == @now)
  for entry in stopped.sorted_by(entry => (entry.core, entry.thread else never)) {
    heir = @entry(entry.task.id).heir.take() else continue
    @apply(:hand_over(entry.task.id, heir))
  }
}

fn Model.join(edit self, id: GroupId, core: Int) {
  fair_pass = @cores[core].fair_pass
  edit group = @group(id)
  if not group.has_wanted[core] and group.pass(core) <= fair_pass {
    group.held[core] = fair_pass * group.weight
  }

  group.has_wanted[core] = true
}

// The part of a thread that a group's new task would get on a core, as a fraction.
fn Model.part(self, id: GroupId, core: Int) -> (Int, Int) {
  total =
    @groups.filter(group => group.id == id or @wants(group.id, core)).sum(group => group.weight)
  n = 1 + @tasks.count(entry => entry.task.group == id and entry.core == core)
  if n > 2 { (@group(id).weight * 2, total * n) } else { (@group(id).weight, total) }
}

fn Model.place(self, id: GroupId) -> Int {
  all = List.filled_by(@cores.size, core => core)
  var best = all.filter(core => all.all(other => {
    (mine, theirs) = (@part(id, core), @part(id, other))
    mine.0 * theirs.1 >= theirs.0 * mine.1
  }))

  if best.any(core => @wants(id, core)) { best.retain(core => @wants(id, core)) }
  if @group(id).last_core is some(last) and best.has(last) { last } else { best[0] }
}

fn Model.group(self, id: GroupId) -> edit PlainGroup {
  @groups.first_where(group => group.id == id) else panic("no such group")
}

// What the last group with this id has yet to pay on a core, with `one_tick` to a tick.
fn Model.debt(self, id: GroupId, core: Int) -> i128 {
  group = @groups.first_where(other => other.id == id) else return 0
  fair_pass = @cores[core].fair_pass
  if group.pass(core) > fair_pass { group.held[core] - fair_pass * group.weight } else { 0 }
}

fn Model.wants(self, group: GroupId, core: Int) -> Bool {
  @tasks.any(entry => entry.task.group == group and entry.core == core)
}

fn Model.on_thread(self, core: Int, thread: Int) -> Task? {
  @tasks.first_where(entry => entry.core == core and entry.thread == thread)?.task
}

fn Model.phase(self, core: Int) -> Phase {
  turn = @cores[core].turn else return :vacant
  if @now < turn.runs_from {
    :flushing
  } else if @now < turn.runs_until {
    :running
  } else {
    :draining
  }
}

fn Model.stop_tasks(edit self, core: Int) {
  is_over = @phase(core) is :draining
  for thread in 0..2 {
    for edit entry in @tasks {
      if entry.core != core or entry.thread != thread { continue }
      if is_over and entry.stops_at is none { entry.stops_at = @now + entry.task.stop_ticks }
      if entry.stops_at == @now {
        @stamp += 1
        entry = PlainTask { task: entry.task, core: entry.core, waiting_since: @stamp }
      }
    }
  }
}

fn Model.choose_group(edit self, core: Int) {
  if @phase(core) is :running | :flushing { return }
  rivals = @groups.filter(group => @wants(group.id, core))
  best = rivals.min_by(group => (group.pass(core), group.added)) else return
  if [0, 1].any(thread => @on_thread(core, thread) is some(task) and task.group != best.id) {
    return
  }

  edit state = @cores[core]
  is_clean = state.last_used_by is none or state.last_used_by == best.added
  runs_from = if is_clean { @now } else { @now + @machine.flush_ticks }
  state.turn = PlainTurn { group: best.id, runs_from, runs_until: runs_from + @machine.slice_ticks }
  state.fair_pass = max(state.fair_pass, best.pass(core))
}

fn Model.start_tasks(edit self, core: Int) {
  if @phase(core) is not :running { return }
  holder = @cores[core].turn?.group
  for thread in 0..2 {
    if @on_thread(core, thread) is not none { continue }
    ready = @tasks.filter(
      entry => entry.core == core and entry.task.group == holder and entry.thread is none
    )
    next = ready.min_by(entry => entry.waiting_since) else return
    for edit entry in @tasks {
      if entry.task.id == next.task.id { entry.thread = thread }
    }
  }
}

fn Model.is_movable(self, entry: PlainTask) -> Bool {
  if entry.task.core is not none or entry.task.is_pinned or entry.thread is not none {
    return false
  }

  ahead = @tasks.count(other => {
    other.core == entry.core
      and other.task.group == entry.task.group
      and other.waiting_since < entry.waiting_since
  })

  is_flushed_for =
    @phase(entry.core) is :flushing and @cores[entry.core].turn?.group == entry.task.group
  not (is_flushed_for and ahead < 2)
}

fn Model.take_work(edit self, core: Int) {
  if @tasks.any(entry => entry.core == core) { return }
  movable = @tasks.filter(entry => @is_movable(entry))
  group = movable.first()?.task.group else return
  for taken in movable.filter(entry => entry.task.group == group).first_items(2) {
    @stamp += 1
    @join(group, core)
    @group(group).moves += 1
    for edit entry in @tasks {
      if entry.task.id == taken.task.id {
        entry = PlainTask { task: entry.task, core, waiting_since: @stamp }
      }
    }
  }

  @choose_group(core)
  @start_tasks(core)
}

// Returns who runs on a thread. A borrowed task is taken out of `spare`.
fn Model.runner(self, core: Int, thread: Int, edit spare: List<PlainTask>) -> Runner? {
  if @on_thread(core, thread) is some(task) {
    is_stopping = @entry(task.id).stops_at is not none
    return Runner { task: task.id, group: task.group, is_stopping }
  }

  if @phase(core) is not :running { return none }
  holder = @cores[core].turn?.group
  at = try spare.find_where(
    entry => entry.task.group == holder and not entry.task.is_pinned and entry.task.stop_ticks == 0
  )
  guest = spare.remove(at).task
  Runner { task: guest.id, group: guest.group, is_borrowed: true }
}

// The fair pass rises to the mean pass of the groups that want the core, and of each sleeper until
// it owes nothing. That forgives what's owed to those who have left, but no faster than if only the
// groups that want the core were sharing it.
fn Model.share_out_tick(edit self, core: Int) {
  from = @cores[core].fair_pass
  wanted_by = @groups.filter(group => @wants(group.id, core)).sum(group => group.weight)
  limit = from + (one_tick + wanted_by - 1) / wanted_by
  var sharers = @groups.filter(group => @wants(group.id, core) or group.pass(core) > from)
  loop {
    mean = sharers.sum(group => group.held[core]) / sharers.sum(group => group.weight)
    @cores[core].fair_pass = mean.clamp(@cores[core].fair_pass, limit)
    sleepers = sharers.filter(group => not @wants(group.id, core))
    first = sleepers.min_by(group => (group.pass(core), group.added)) else return
    if first.pass(core) > @cores[core].fair_pass { return }
    sharers.retain(group => group.id != first.id)
  }
}

fn Model.charge(edit self, core: Int) {
  turn = @cores[core].turn else return
  if @now + 1 == turn.runs_from { @cores[core].last_used_by = none }
  if @now >= turn.runs_from { @cores[core].last_used_by = @group(turn.group).added }

  @group(turn.group).held[core] += one_tick
  @share_out_tick(core)
}

fn Model.tick(edit self) -> List<(Phase, [Activity; 2])> {
  for core in 0..@cores.size {
    @stop_tasks(core)
    @choose_group(core)
    @start_tasks(core)
  }

  for core in 0..@cores.size { @take_work(core) }
  var spare = @tasks.filter(entry => entry.thread is none)
  var plan = List.filled_by(@cores.size, core => (@phase(core), [Activity.idle; 2]))
  for core in 0..@cores.size {
    for thread in 0..2 {
      if @runner(core, thread, edit spare) is some(runner) { plan[core].1[thread] = :runs(runner) }
    }
  }

  // Each task that's left over blames one empty thread of its core on the group that holds it.
  for entry in spare {
    turn = @cores[entry.core].turn else panic("a core with tasks is vacant")
    edit threads = plan[entry.core].1
    if threads.find(:idle) is some(thread) { threads[thread] = :forced_idle(turn.group) }
  }

  for core in 0..@cores.size { @charge(core) }
  for index in 0..@groups.size {
    @groups[index].has_wanted = List.filled_by(@cores.size, core => @wants(@groups[index].id, core))
  }

  @now += 1
  @finish_handovers()
  plan
}

test "the scheduler agrees with the plain version in every tick" (seed: u32) {
  script = random_script(seed, each(Naming.all), hands_over: each(false, true))
  var scheduler = Scheduler(script.machine)
  var model = Model {
    machine: script.machine,
    cores: List.filled(script.machine.cores, PlainCore {}),
  }

  for round in script.rounds {
    make_calls(edit scheduler, round.calls)
    for call in round.calls { model.apply(call) }
    expect scheduler.tick().map(core => (core.phase, core.threads)) == model.tick()
    for entry in model.tasks { expect scheduler.core_of(entry.task.id) == entry.core }
    for group in model.groups {
      account = scheduler.account(group.id) else continue
      expect account.moves == group.moves
      expect can_remove(scheduler, group.id)
        == model.tasks.all(entry => entry.task.group != group.id and entry.heir != group.id)
    }
  }
}

fn can_remove(take scheduler: Scheduler, group: GroupId) -> Bool {
  _ = scheduler.remove_group(group) catch _ { return false }
  true
}
