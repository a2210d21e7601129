// The life of a team, which is a group's place on one core. Each core holds its own teams, and this
// keeps track of whose they are.
// 1. `join_core` makes one when a group's first task comes to the core.
// 2. `forget_teams` drops it once a tick has found it with no task and no debt.
// 3. If its group is removed before that, `leave_cores` drops it, unless it's in debt. It then
//    stays as an orphan, until a tick forgets it in the same way.
// 4. If the id is added again before that, `adopt` gives the orphan's debt to the new group.

part of scheduler

// An id's teams, on the cores where it has a task, a debt or a credit.
type Teams {
  by_core: Map<Int, TeamSlot> = Map(),
  peak_size: Size = 0,  // The most that it has had at once since `by_core` was last shrunk.
}

// The teams that removed groups have left in debt.
type Orphans = Map<GroupId, Teams>

fn Teams.get(self, core: Int) -> TeamSlot? { @by_core.get(core) }

fn Teams.is_empty(self) -> Bool { @by_core.is_empty() }

fn Teams.remove(edit self, core: Int) {
  @peak_size = max(@peak_size, @by_core.size)
  _ = @by_core.swap_remove(core)

  // A Map would otherwise keep room for all the cores that the id was ever on at once.
  if @by_core.size <= @peak_size / 4 {
    @by_core.shrink_to_fit()
    @peak_size = @by_core.size
  }
}

// Puts a task at the back of its group's line on a core, and returns its slot.
fn join_core(
  edit cores: List<Core>,
  edit groups: Pool<Group>,
  edit roster: Roster,
  task: Task,
  group_slot: GroupSlot,
  index: Int,
) -> TaskSlot {
  proved require are_valid(cores, roster), every core in cores { core.is_at_rest() }
  proved require agree_on_teams(cores, groups), have_distinct_ids(groups)
  proved require 0 <= index < cores.size, groups.get(group_slot)?.id == task.group
  claim are_valid(cores, roster) and every core in cores { core.is_at_rest() }
  claim agree_on_teams(cores, groups) and cores.size == old cores.size
  claim every at, other in cores { at == index or identical(other, (old cores)[at]) }
  claim cores[index].has_been_joined((old cores)[index])
  claim have_team_on(index, cores[index], group_slot, groups, old groups)
  claim roster.find(result) is some(queued)
    and queued == Queued { task, core: index, group: group_slot, team: queued.team }
    and roster.has_added(result, queued, old roster)
  claim if (old roster).tasks.last_freed() is some(freed) { result == freed }

  edit core = cores[index]
  edit group = groups.at(group_slot)
  tenant = group.tenant(group_slot)
  team = group.teams.by_core.get_or_insert_by(index, () => core.add_team(tenant))
  slot = core.enqueue(edit roster, Queued { task, core: index, group: group_slot, team })
  proof others_stay_valid(old cores, old roster, roster, index)
  slot
}

// Takes the teams that a core's tick has forgotten from their groups, or from the orphans.
fn forget_teams(edit groups: Pool<Group>, edit orphans: Orphans, teams: [Team], core: Int) {
  claim have_forgotten(teams, core, groups, old groups)
  claim every id: GroupId {
    if orphans.has(id) { (old orphans).has(id) }
  }

  for done, team in teams {
    invariant have_forgotten(teams[..done], core, groups, old groups)

    Tenant { id, slot, .. } = team.tenant
    if team.is_orphan {
      orphans[id].remove(core)
      if orphans[id].is_empty() { _ = orphans.swap_remove(id) }
    } else {
      groups.at(slot).teams.remove(core)
    }
  }
}

// Takes a removed group's teams off their cores, and returns those that stay there as orphans.
fn leave_cores(edit cores: List<Core>, teams: Teams) -> Teams {
  proved require every index: Int {
    if teams.get(index) is some(team) {
      cores.get(index) is some(core) and core.is_settled() and core.tenant(team) is not none
    }
  }

  claim cores.size == old cores.size
  claim every index, core in cores {
    has_been_left(core, (old cores)[index], teams.get(index), result.get(index))
  }

  var orphans = Teams {}
  for home, team in teams.by_core {
    invariant cores.size == old cores.size
    invariant every index, core in cores {
      left = if _rest.has(index) { none } else { teams.get(index) }
      has_been_left(core, (old cores)[index], left, orphans.get(index))
    }

    is_orphan = cores[home].remove_team(team)
    if is_orphan { orphans.by_core[home] = team }
  }

  orphans
}

// Turns each of a removed group's orphans into a team of a new tenant, and returns those.
fn adopt(edit cores: List<Core>, orphans: Teams, tenant: Tenant) -> Teams {
  proved require every core in cores {
    core.is_settled() and every team: TeamSlot { core.tenant(team)?.id != tenant.id }
  }

  claim have_added_teams(cores, old cores, result, tenant)
  claim every index: Int { result.by_core.has(index) == orphans.by_core.has(index) }
  claim have_adopted_debts(cores, old cores, result, orphans, tenant)

  var teams = Teams {}
  for core, orphan in orphans.by_core {
    invariant have_added_teams(cores, old cores, teams, tenant)
    invariant every index: Int {
      teams.by_core.has(index) == (orphans.by_core.has(index) and not _rest.has(index))
    }

    invariant have_adopted_debts(cores, old cores, teams, orphans, tenant)

    debt = cores[core].remove_orphan(orphan, tenant.id)
    teams.by_core[core] = cores[core].add_team(tenant, debt)
  }

  teams
}
