// How a Scheduler's parts agree with each other. None of this is compiled.

part of scheduler

spec fn are_valid(cores: [Core], roster: Roster) -> Bool {
  roster.is_valid()
    and (every index, core in cores { core.number == index and core.is_valid(roster) })
    and every slot: TaskSlot {
      if roster.find(slot) is some(queued) { 0 <= queued.core < cores.size }
    }
}

// One core's changes to the roster don't disturb the others.
proof fn others_stay_valid(cores: [Core], before: Roster, after: Roster, changed: Int) {
  require are_valid(cores, before), after.is_valid(), after.changed_only(changed, before)
  claim every index, core in cores { index == changed or core.agrees_with(after) }
}

spec fn have_same_tenants(cores: [Core], before: [Core]) -> Bool {
  cores.size == before.size and every index, core in cores { core.has_same_tenants(before[index]) }
}

// Whether the teams on the cores are exactly those that the groups know of.
spec fn agree_on_teams(cores: [Core], groups: Pool<Group>) -> Bool {
  (every index, core in cores {
    every team: TeamSlot {
      if core.tenant(team) is some(tenant) {
        groups.get(tenant.slot) is some(group)
          and group.teams.get(index) == team
          and (tenant.id, tenant.weight, tenant.seniority)
            == (group.id, group.weight, group.seniority)
      }
    }
  })
    and every slot: GroupSlot {
      every index: Int {
        if groups.get(slot) is some(group) and group.teams.get(index) is some(team) {
          0 <= index < cores.size and cores[index].tenant(team)?.slot == slot
        }
      }
    }
}

spec fn finds_tasks(slots: Map<TaskId, TaskSlot>, roster: Roster) -> Bool {
  (every id: TaskId {
    if slots.get(id) is some(slot) { roster.find(slot)?.task.id == id }
  })
    and every slot: TaskSlot {
      if roster.find(slot) is some(queued) { slots.get(queued.task.id) == slot }
    }
}

spec fn finds_groups(slots: Map<GroupId, GroupSlot>, groups: Pool<Group>) -> Bool {
  (every id: GroupId {
    if slots.get(id) is some(slot) { groups.get(slot)?.id == id }
  })
    and every slot: GroupSlot {
      if groups.get(slot) is some(group) { slots.get(group.id) == slot }
    }
}

spec fn have_tasks_of(groups: Pool<Group>, roster: Roster) -> Bool {
  (every slot: TaskSlot {
    if roster.find(slot) is some(queued) { groups.get(queued.group)?.id == queued.task.group }
  })
    and every slot: GroupSlot {
      if groups.get(slot) is some(group) { group.task_count == roster.count(group.id, none) }
    }
}

spec fn have_distinct_ids(groups: Pool<Group>) -> Bool {
  every a: GroupSlot {
    every b: GroupSlot {
      if groups.get(a) is some(group) and groups.get(b)?.id == group.id { a == b }
    }
  }
}

proof fn ranks_are_the_teams(scheduler: Scheduler) {
  claim every index, core in scheduler.cores {
    every team: TeamSlot {
      if core.tenant(team) is some(tenant) { scheduler.rank(tenant.id, index) == core.rank(team) }
    }
  }
}
