// The whole machine. It checks what callers pass in, turns their ids into slots, and runs each tick
// across the cores.

import ./contenders { GroupSlot, TeamSlot, Tenant, Weight }
import ./cpu_core { Core, Machine }
import ./ledger { Account, CoreTick, GroupId, TaskId }
import ./lending { Lendable }
import ./lines { Links }
import ./pool { Pool }
import ./roster { Queued, Roster, Task, TaskSlot }

// Why a call was refused. A refused call changes nothing.
pub type Refusal =
  | duplicate_group(GroupId)
  | unknown_group(GroupId)
  | busy_group(GroupId)
  | duplicate_task(TaskId)
  | unknown_task(TaskId)
  | unknown_core(Int)

Refusal is Shown {
  fn text(self) -> LogLine {
    match self {
      :duplicate_group(id) => "group {Int(id)} has already been added"
      :unknown_group(id) => "there's no group {Int(id)}"
      :busy_group(id) => "group {Int(id)} still has tasks queued"
      :duplicate_task(id) => "task {Int(id)} is already queued"
      :unknown_task(id) => "task {Int(id)} isn't queued"
      :unknown_core(core) => "there's no core {core}"
    }
  }
}

type Group {
  weight: Weight,
  seniority: Int,
  teams: Map<Int, TeamSlot> = Map(),  // By core.
  task_count: Size = 0,
  lendable: Lendable,
  account: Account = Account {},
}

pub type Scheduler {
  machine: Machine,
  cores: List<Core>,
  latest: List<CoreTick>,  // What `tick` returns, kept here so that a tick needn't allocate.
  roster: Roster = Roster {},
  lending_links: Links = Links(),
  task_slots: Map<TaskId, TaskSlot> = Map(),
  groups: Pool<Group> = Pool(),
  group_slots: Map<GroupId, GroupSlot> = Map(),
  groups_added: Int = 0,
  ticks: Int = 0,
}

pub fn Scheduler.new(machine: Machine) -> Scheduler {
  Scheduler {
    machine,
    cores: List.filled_by(machine.cores, number => Core(number)),
    latest: List.filled(machine.cores, CoreTick.vacant()),
  }
}

// Adds a group of tasks that trust each other. Groups that want the same core hold it in proportion
// to their weights.
pub fn Scheduler.add_group(edit self, id: GroupId, weight: Weight = 1) fails Refusal {
  claim fails == (old @group_slots).has(id)
  claim if fails { identical(self, old self) }

  if @group_slots.has(id) { fail :duplicate_group(id) }
  @group_slots[id] = @groups.add(Group { weight, seniority: @groups_added, lendable: Lendable(id) })
  @groups_added += 1
}

// Forgets a group that has no tasks queued, and returns its final account. If its id is added
// again, that's a stranger.
pub fn Scheduler.remove_group(edit self, id: GroupId) -> Account fails Refusal {
  claim if fails { identical(self, old self) }

  slot = @group_slots.get(id) else fail :unknown_group(id)
  if @groups.at(slot).task_count > 0 { fail :busy_group(id) }

  group = @groups.remove(slot)
  _ = @group_slots.swap_remove(id)
  for core, team in group.teams { @cores[core].remove_team(team) }
  group.account
}

pub fn Scheduler.account(self, id: GroupId) -> Account? {
  @groups.at(try @group_slots.get(id)).account
}

// Makes a task ready to run, when it starts or wakes. It joins the back of its group's line.
pub fn Scheduler.enqueue(edit self, task: Task) fails Refusal {
  claim if fails { identical(self, old self) }

  group_slot = @group_slots.get(task.group) else fail :unknown_group(task.group)
  edit core = @cores.get(task.core) else fail :unknown_core(task.core)
  if @task_slots.has(task.id) { fail :duplicate_task(task.id) }

  edit group = @groups.at(group_slot)
  tenant = Tenant {
    id: task.group,
    slot: group_slot,
    weight: group.weight,
    seniority: group.seniority,
  }

  team = group.teams.get_or_insert_by(task.core, () => core.add_team(tenant))
  slot = core.enqueue(edit @roster, Queued { task, group: group_slot, team })
  @task_slots[task.id] = slot
  group.task_count += 1
  if task.is_lendable() { group.lendable.add(edit @lending_links, slot) }
}

// Takes out a task that has finished or gone to sleep. If it was running, its thread is free in the
// next tick, so it has to have really stopped.
pub fn Scheduler.dequeue(edit self, id: TaskId) fails Refusal {
  claim fails == not (old @task_slots).has(id)
  claim if fails { identical(self, old self) }

  slot = @task_slots.swap_remove(id) else fail :unknown_task(id)
  Queued { task, group: group_slot, .. } = @roster.tasks.at(slot)
  edit group = @groups.at(group_slot)
  @cores[task.core].dequeue(edit @roster, slot)
  group.task_count -= 1
  if task.is_lendable() { group.lendable.remove(edit @lending_links, slot) }
}

// Decides what every hardware thread does for the next tick, and charges the groups for it. Returns
// one item for each core, in a buffer that the next tick overwrites.
pub fn Scheduler.tick(edit self) -> edit [CoreTick] {
  for edit core in @cores { core.pick(edit @roster, @machine) }

  // This comes after every core has picked, so that it only takes tasks that would have waited.
  if @machine.borrows { @borrow_partners() }

  for index, edit core in @cores {
    tick = core.finish_tick()
    if core.holder() is some(holder) { @groups.at(holder.slot).account.charge(holder.id, tick) }
    @latest[index] = tick
  }

  @ticks += 1
  @latest
}

fn Scheduler.borrow_partners(edit self) {
  for index in 0..@cores.size {
    tenant = @cores[index].unpaired_group() else continue
    edit lendable = @groups.at(tenant.slot).lendable
    while lendable.next_candidate(@lending_links, @ticks) is some(slot) {
      task = @roster.tasks.at(slot).task
      if @cores[task.core].thread_of(slot) is not none { continue }
      @cores[task.core].lend()
      @cores[index].host(task)
      break
    }
  }
}
