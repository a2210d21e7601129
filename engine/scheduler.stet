// The whole machine, and the calls that add and remove its groups and tasks. They check what
// callers pass in, and turn their ids into slots. tick.stet runs each tick across the cores.

part borrowing, handing, moving, teams, tick, terms, rules
part proofs/borrowing, proofs/handing, proofs/moving, proofs/teams, proofs/tick, proofs/rules
part proofs/scheduler

import ./contenders { GroupSlot, Team, TeamSlot, Tenant, Weight, is_stride }
import ./cpu_core { Core, Grip, Loan, Machine, Stop }
import ./ledger { Account, Activity, CoreTick, GroupId, Runner, TaskId }
import ./lending { Lendable }
import ./lines { LineName, Links }
import ./movers { Movers }
import ./placing
import ./pool { Pool }
import ./ranking { Rank }
import ./roster { Queued, Roster, Task, TaskSlot }

// Why a call was refused. A refused call changes nothing.
pub type Refusal =
  | duplicate_group(GroupId)
  | unknown_group(GroupId)
  | busy_group(GroupId)
  | awaited_group(GroupId)
  | duplicate_task(TaskId)
  | unknown_task(TaskId)
  | unknown_core(Int)

Refusal is Shown {
  fn text(self) -> LogLine {
    match self {
      :duplicate_group(id) => "group {Int(id)} has already been added"
      :unknown_group(id) => "there's no group {Int(id)}"
      :busy_group(id) => "group {Int(id)} still has tasks queued"
      :awaited_group(id) => "a handover is waiting for group {Int(id)}"
      :duplicate_task(id) => "task {Int(id)} is already queued"
      :unknown_task(id) => "task {Int(id)} isn't queued"
      :unknown_core(core) => "there's no core {core}"
    }
  }
}

// The order of these fields was measured. With very many groups, a tick is slower if `teams` comes
// after `account`, or if `last_core` comes before it.
type Group {
  id: GroupId,
  weight: Weight,
  seniority: Int,
  teams: Teams = Teams {},
  task_count: Size = 0,
  lendable: Lendable,
  account: Account = Account {},
  last_core: Int? = none,  // Where one of its tasks was last dequeued.
}

fn Group.tenant(self, slot: GroupSlot) -> Tenant {
  Tenant { id: @id, slot, weight: @weight, seniority: @seniority }
}

fn Group.best_core(self, cores: [Core]) -> Int {
  placing.best_core(cores, @teams.by_core, @weight, @last_core)
}

pub type Scheduler {
  machine: Machine,
  cores: List<Core>,
  latest: List<CoreTick>,  // What `tick` returns, kept here so that a tick needn't allocate.
  roster: Roster = Roster {},
  lending_links: Links = Links(),
  movers: Movers = Movers(),
  task_slots: Map<TaskId, TaskSlot> = Map(),
  // The group that each task will be handed to once it has stopped. These tasks are all on threads.
  heirs: Map<TaskId, GroupSlot> = Map(),
  groups: Pool<Group> = Pool(),
  group_slots: Map<GroupId, GroupSlot> = Map(),
  orphans: Orphans = Map(),
  groups_added: Int = 0,
  now: Int = 0,  // How many ticks have passed.
}
  // Its parts agree with each other.
  claim @cores.size == @machine.cores and @latest.size == @machine.cores
  claim are_valid(@cores, @roster) and every core in @cores { core.is_at_rest() }
  claim agree_on_teams(@cores, @groups)
  claim finds_tasks(@task_slots, @roster)
  claim finds_groups(@group_slots, @groups)
  claim every id: GroupId { not (@group_slots.has(id) and @orphans.has(id)) }
  claim have_tasks_of(@groups, @roster)
  claim can_lend(@groups, @roster, @lending_links, @now)
  claim are_the_movers(@movers, @roster)
  claim every id: TaskId {
    if @heirs.has(id) {
      @task(id) is some(task) and @heir(id) is some(heir) and heir != task.group
    }
  }
  claim every slot: GroupSlot {
    if @groups.get(slot) is some(group) { group.lendable.is_unsearched(@now) }
  }
  // No call lets a task jump the line.
  claim every method except [tick] { @keeps_places_of(old self) }
  // Only a tick begins a turn, and no other call cuts one short while its group has a task there.
  claim every method except [tick, advance, finish_handovers] { @keeps_turns_of(old self) }
  // Nor does one give a task a thread, or take it from a task that's still queued. The handovers
  // say what they do to the task that's handed over.
  claim every method except [tick, advance, hand_over, resume_stop, transfer, finish_handovers] {
    every id: TaskId { @task(id) is none or @grip(id) == (old self).grip(id) }
  }
  // Nor does one move a task, or hold back one that's up next and stays in its group.
  claim every method except [tick, advance] {
    every id: TaskId {
      if @task(id) is not none and (old self).core_of(id) is some(core) {
        @core_of(id) == core
          and (if (old self).is_up_next(id) and @task(id) == (old self).task(id) {
            @is_up_next(id)
          })
      }
    }
  }
  // No group gains by starting more tasks, or by taking them all out and coming back. Nor does one
  // lose its place between two tasks, unless a tick passes.
  claim every method except [tick, advance] { @keeps_ranks_of(old self) }
  // Only a tick pays a debt or runs one up. `add_group` says how it may round one.
  claim every method except [tick, advance, add_group] {
    every id: GroupId {
      every core: Int { @debt(id, core) == (old self).debt(id, core) }
    }
  }
  // Only `hand_over` leaves a handover waiting, and no other call drops one but to make it or to
  // dequeue the task.
  claim every method except [tick, hand_over] {
    every id: TaskId {
      @task(id) != (old self).task(id) or @heir(id) == (old self).heir(id)
    }
  }
  // No call changes a weight or a setting.
  claim every method except [tick] { @machine == old @machine }
  claim every method except [tick] {
    every id: GroupId {
      if (old self).group(id) is some(was) and @group(id) is some(now) { now.weight == was.weight }
    }
  }

pub fn Scheduler.new(machine: Machine) -> Scheduler {
  claim result.machine == machine
  claim every id: TaskId { result.task(id) is none }
  claim every id: GroupId { result.account(id) is none }

  Scheduler {
    machine,
    cores: List.filled_by(machine.cores, number => Core(number)),
    latest: List.filled(machine.cores, CoreTick.vacant()),
  }
}

// Adds a group of tasks that trust each other. Groups that want the same core hold it in proportion
// to their weights. If a group with this id was removed, the new one owes each core the ticks that
// the old one has yet to pay there, and is otherwise a stranger to it.
pub fn Scheduler.add_group(edit self, id: GroupId, weight: Weight = 1) fails Refusal {
  claim fails == (old @group_slots).has(id)
  claim if fails Refusal(reason) { @bears_out(reason) }
  claim if fails { identical(self, old self) }
  claim every task: TaskId { @task(task) == (old self).task(task) }
  claim if succeeds { @account(id) == Account {} and @group(id)?.weight == weight }
  claim every other: GroupId { other == id or @account(other) == (old self).account(other) }

  // Nobody sheds a debt. This id's may be rounded up, by less than a part in 10^8 of a tick.
  claim every other: GroupId {
    every core: Int {
      added = @debt(other, core) - (old self).debt(other, core)
      added == 0 or (other == id and 0 < added < weight)
    }
  }

  if @group_slots.has(id) { fail :duplicate_group(id) }
  slot = @groups.add(Group { id, weight, seniority: @groups_added, lendable: Lendable(id) })
  @group_slots[id] = slot
  @groups_added += 1

  orphans = @orphans.swap_remove(id) else return
  edit group = @groups.at(slot)
  group.teams = adopt(edit @cores, orphans, group.tenant(slot))
}

// Forgets a group that has no tasks queued, and none waiting to be handed to it, and returns its
// final account. It goes on paying any debts, as if it had been kept, so nobody's turns change.
pub fn Scheduler.remove_group(edit self, id: GroupId) -> Account fails Refusal {
  claim succeeds
    == ((old self).group(id) is not none
      and (old @roster).count(id, none) == 0
      and every task: TaskId { (old self).heir(task) != id })
  claim if fails Refusal(reason) { @bears_out(reason) }
  claim if fails { identical(self, old self) }
  claim every task: TaskId { @task(task) == (old self).task(task) }
  claim if succeeds { (old self).account(id) == result and @account(id) is none }
  claim every other: GroupId { other == id or @account(other) == (old self).account(other) }

  // Each core goes on sharing its ticks among the same teams and debtors.
  claim every index, core in @cores { core.shares_like((old @cores)[index]) }

  slot = @group_slots.get(id) else fail :unknown_group(id)
  if @groups.at(slot).task_count > 0 { fail :busy_group(id) }
  if @heirs.any((_, heir) => heir == slot) { fail :awaited_group(id) }

  group = @groups.remove(slot)
  _ = @group_slots.swap_remove(id)
  orphans = leave_cores(edit @cores, group.teams)
  if not orphans.is_empty() { @orphans[id] = orphans }
  group.account
}

pub fn Scheduler.account(self, id: GroupId) -> Account? {
  @groups.at(try @group_slots.get(id)).account
}

// The core that a task is on now, or none if it isn't queued. Being borrowed doesn't change it.
pub fn Scheduler.core_of(self, id: TaskId) -> Int? {
  @roster.tasks.at(try @task_slots.get(id)).core
}

// Makes a task ready to run, when it starts or wakes. It joins the back of its group's line, on the
// core that it names, or else on the one where it would get the largest part of a thread.
pub fn Scheduler.enqueue(edit self, task: Task) fails Refusal {
  claim succeeds
    == (old @group_slots.has(task.group)
      and (if task.core is some(named) { 0 <= named < @machine.cores })
      and (old self).task(task.id) is none)
  claim if fails Refusal(reason) { @bears_out(reason) }
  claim if fails { identical(self, old self) }
  claim if succeeds {
    @task(task.id) == task
      and @waiting_since(task.id) is not none
      and (task.core is none or @core_of(task.id) == task.core)
  }

  claim every other: TaskId { other == task.id or @task(other) == (old self).task(other) }
  claim every group: GroupId { @account(group) == (old self).account(group) }

  group_slot = @group_slots.get(task.group) else fail :unknown_group(task.group)
  if task.core is some(named) and not 0 <= named < @cores.size { fail :unknown_core(named) }
  if @task_slots.has(task.id) { fail :duplicate_task(task.id) }

  @put_in(task, group_slot, task.core else @groups.at(group_slot).best_core(@cores))
}

// Puts a task on a core, at the back of each line that it belongs in.
fn Scheduler.put_in(edit self, task: Task, group_slot: GroupSlot, home: Int) {
  proved require @groups.get(group_slot)?.id == task.group, 0 <= home < @cores.size
  proved require not @task_slots.has(task.id)
  claim @task(task.id) == task and @core_of(task.id) == home
  claim @waiting_since(task.id) is not none and @has_groups_of(old self) and @has_lines_of(old self)
  claim identical(@heirs, old @heirs) and identical(@latest, old @latest)
  claim every group: GroupId {
    every core: Int {
      @roster.count(group, core)
        == (old @roster).count(group, core) + Int(group == task.group and core == home)
    }
  }

  claim every other: TaskId { other == task.id or @task(other) == (old self).task(other) }
  claim every group: GroupId { @account(group) == (old self).account(group) }

  slot = join_core(edit @cores, edit @groups, edit @roster, task, group_slot, home)
  @task_slots[task.id] = slot
  edit group = @groups.at(group_slot)
  group.task_count += 1
  if task.is_lendable() { group.lendable.add(edit @lending_links, slot) }
  if task.is_mover() { @movers.add(slot, task.group) }
  proof other_lenders_stay_valid(old self, @lending_links, slot, task.group)
  prove every index, other in @cores {
    other.turn_holder() == (old @cores)[index].turn_holder()
      and if other.turn_holder() is some(holder) { @roster.count(holder, index) > 0 }
  }

  prove are_valid(@cores, @roster)
  prove agree_on_teams(@cores, @groups)
  prove can_lend(@groups, @roster, @lending_links, @now)
}

// Takes out a task that has finished or gone to sleep. If it was running, its thread is free in the
// next tick, so it has to have really stopped. If it was its group's last on that core, the group
// keeps what it's owed there only if another is enqueued before that tick.
pub fn Scheduler.dequeue(edit self, id: TaskId) fails Refusal {
  claim fails == not (old @task_slots).has(id)
  claim if fails Refusal(reason) { @bears_out(reason) }
  claim if fails { identical(self, old self) }
  claim @task(id) is none
  claim every other: TaskId { other == id or @task(other) == (old self).task(other) }
  claim every group: GroupId { @account(group) == (old self).account(group) }

  heir = @heirs.get(id)
  Queued { core, group, .. } = @take_out(id) else fail :unknown_task(id)
  @groups.at(heir else group).last_core = core
}

// Takes a task off its thread and out of every line, and returns it if it was queued.
fn Scheduler.take_out(edit self, id: TaskId) -> Queued? {
  claim (result is none) == not (old @task_slots).has(id)
  claim if result is none { identical(self, old self) }
  claim if result is some(queued) {
    (old @task_slots).get(id) is some(slot)
      and (old @roster).find(slot) == queued
      and (old @roster).counts_one_more(queued, @roster)
  }

  claim @has_groups_of(old self) and @has_lines_of(old self) and identical(@latest, old @latest)
  claim every other: TaskId {
    @heirs.get(other) == if other == id { none } else { (old @heirs).get(other) }
  }

  claim @task(id) is none
  claim every other: TaskId { other == id or @task(other) == (old self).task(other) }
  claim every group: GroupId { @account(group) == (old self).account(group) }

  slot = try @task_slots.swap_remove(id)
  _ = @heirs.swap_remove(id)
  queued = @roster.tasks.at(slot)
  Queued { task, core: home, group: group_slot, .. } = queued
  edit group = @groups.at(group_slot)
  @cores[home].dequeue(edit @roster, slot)
  prove @cores[home].has_same_ranks((old @cores)[home])
  prove every index, core in @cores {
    every other: TaskSlot {
      other == slot or core.grip(other) == (old @cores)[index].grip(other)
    }
  }

  proof others_stay_valid(old @cores, old @roster, @roster, home)
  group.task_count -= 1
  if task.is_lendable() { group.lendable.remove(edit @lending_links, slot) }
  if task.is_mover() { @movers.remove(slot, task.group) }
  proof other_lenders_stay_valid(old self, @lending_links, slot, task.group)
  queued
}
