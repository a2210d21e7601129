// What each step in a team's life changes, and what it leaves alone. None of this is compiled.

part of scheduler

// Whether the groups are as in `before`, but for a team with no debt, if this one had none there.
spec fn have_team_on(
  index: Int,
  core: Core,
  slot: GroupSlot,
  groups: Pool<Group>,
  before: Pool<Group>,
) -> Bool {
  (every other: GroupSlot {
    other == slot or identical(groups.get(other), before.get(other))
  })
    and groups.get(slot) is some(group)
    and before.get(slot) is some(was)
    and identical(group, Group { ..was, teams: group.teams })
    and (every other: Int {
      other == index or group.teams.get(other) == was.teams.get(other)
    })
    and group.teams.get(index) is some(team)
    and if was.teams.get(index) is some(kept) {
      team == kept
    } else {
      core.debt(team, group.id) == 0
    }
}

// Whether each group is as it was, but has lost its team on a core if that's one of these.
spec fn have_forgotten(teams: [Team], core: Int, groups: Pool<Group>, before: Pool<Group>) -> Bool {
  differ_only_by_a_tick(groups, before) and every slot: GroupSlot {
    if groups.get(slot) is some(group) and before.get(slot) is some(was) {
      group.account == was.account and every index: Int {
        if index == core and any team in teams { not team.is_orphan and team.tenant.slot == slot } {
          group.teams.get(index) is none
        } else {
          group.teams.get(index) == was.teams.get(index)
        }
      }
    }
  }
}

// The groups lose just the teams that a core has lost.
proof fn both_forget(
  cores: [Core],
  groups: Pool<Group>,
  cores_before: [Core],
  before: Pool<Group>,
  teams: [Team],
  index: Int,
) {
  require agree_on_teams(cores_before, before), have_forgotten(teams, index, groups, before)
  require cores.size == cores_before.size, 0 <= index < cores.size
  require every other, core in cores { other == index or identical(core, cores_before[other]) }
  require cores[index].has_only_lost_sleeping_tenants(cores_before[index])
  require cores[index].lacks_just(teams, cores_before[index])
  claim agree_on_teams(cores, groups)

  prove every team in teams {
    team.is_orphan
      or (before.get(team.tenant.slot)?.teams.get(index) is some(slot)
        and cores[index].tenant(slot) is none)
  }
}

// Whether a core is as in `before`, but has lost any team that has `left`. That's the `orphan`, or
// else it owed nothing.
spec fn has_been_left(core: Core, before: Core, left: TeamSlot?, orphan: TeamSlot?) -> Bool {
  team = left else return identical(core, before) and orphan is none
  core.has_removed_team(team, before)
    and (orphan == team or (orphan is none and every id: GroupId { before.debt(team, id) == 0 }))
}

// Whether the cores are those of `before`, with just these teams added for a tenant.
spec fn have_added_teams(cores: [Core], before: [Core], teams: Teams, tenant: Tenant) -> Bool {
  cores.size == before.size
    and (every index: Int {
      if teams.get(index) is not none { 0 <= index < cores.size }
    })
    and every index, core in cores {
      if teams.get(index) is some(team) {
        core.has_added_team(team, tenant, before[index])
      } else {
        identical(core, before[index])
      }
    }
}

// Whether each of these teams owes what its core's orphan did, and no other id's debt has changed.
spec fn have_adopted_debts(
  cores: [Core],
  before: [Core],
  teams: Teams,
  orphans: Teams,
  tenant: Tenant,
) -> Bool {
  cores.size == before.size and every index, core in cores {
    core.has_other_debts_of(tenant.id, before[index])
      and if teams.get(index) is some(team) and orphans.get(index) is some(orphan) {
        0 <= core.debt(team, tenant.id) - before[index].debt(orphan, tenant.id) < tenant.weight
      }
  }
}
