// What moves may change, and what they leave alone. None of this is compiled.

part of scheduler

// Whether the parts that a move changes agree with each other.
spec fn are_consistent(cores: [Core], groups: Pool<Group>, roster: Roster) -> Bool {
  are_valid(cores, roster)
    and (every core in cores { core.is_at_rest() })
    and agree_on_teams(cores, groups)
    and have_distinct_ids(groups)
    and have_tasks_of(groups, roster)
}

// Whether each core that has a task has a turn, which no move can end.
spec fn have_picked(cores: [Core], roster: Roster) -> Bool {
  (every core in cores { core.is_anchored() }) and every slot: TaskSlot {
    if roster.find(slot) is some(queued) { cores.get(queued.core)?.is_vacant() == false }
  }
}

// Whether `movers` has just the queued tasks that name no core and aren't pinned.
spec fn are_the_movers(movers: Movers, roster: Roster) -> Bool {
  every slot: TaskSlot {
    if roster.find(slot) is some(queued) and queued.task.is_mover() {
      movers.group(slot) == queued.task.group
    } else {
      movers.group(slot) is none
    }
  }
}

spec fn is_depended_on(slot: TaskSlot, cores: [Core], roster: Roster) -> Bool {
  roster.find(slot) is some(queued)
    and cores.get(queued.core) is some(core)
    and core.depends_on(slot, roster)
}

// Whether each group is as it was, apart from its count of moves and any teams that it has gained.
spec fn differ_only_by_moves(groups: Pool<Group>, before: Pool<Group>) -> Bool {
  every slot: GroupSlot {
    if groups.get(slot) is some(group) {
      before.get(slot) is some(was)
        and identical(group, Group { ..was, teams: group.teams, account: group.account })
        and group.account == Account { ..was.account, moves: group.account.moves }
        and every core: Int {
          was.teams.get(core) is none or group.teams.get(core) == was.teams.get(core)
        }
    } else {
      before.get(slot) is none
    }
  }
}

// Whether the same tasks are queued as in `before`. Each is in the same place, or was movable, and
// has gone to the back of a line on a core that was vacant.
spec fn has_only_moved(roster: Roster, before: Roster, cores_before: [Core]) -> Bool {
  roster.waiting.next_ticket() >= before.waiting.next_ticket() and every slot: TaskSlot {
    roster.find(slot)?.task == before.find(slot)?.task
      and if roster.find(slot) is some(now) and now.core != before.find(slot)?.core {
        now.task.is_mover()
          and not is_depended_on(slot, cores_before, before)
          and cores_before.get(now.core)?.is_vacant() == true
          and if roster.waiting.place(slot) is some(place) {
            place.ticket >= before.waiting.next_ticket()
          }
      } else {
        roster.waiting.place(slot) == before.waiting.place(slot)
      }
  }
}

// Whether each core has kept all that it picked, or was vacant and has taken work.
spec fn have_only_taken_work(cores: [Core], before: [Core], roster: Roster) -> Bool {
  cores.size == before.size and every index, core in cores {
    core.is_undisturbed_since(before[index]) or core.has_taken_work(before[index], roster)
  }
}

// Whether each core has kept all that it picked, though tasks may have come to `to`.
spec fn have_only_lost_tasks(cores: [Core], before: [Core], to: Int) -> Bool {
  cores.size == before.size and every index, core in cores {
    if index == to {
      core.has_seating_of(before[index]) and core.keeps_each_tenant_and_rank(before[index])
    } else {
      core.is_undisturbed_since(before[index])
    }
  }
}

// Whether a search of the movers that's at `next` has only passed tasks that can't move.
spec fn has_missed_nothing(next: TaskSlot?, movers: Movers, cores: [Core], roster: Roster) -> Bool {
  (if next is some(at) { movers.group(at) is not none }) and every slot: TaskSlot {
    movers.group(slot) is none
      or movers.is_yet_to_come(slot, next)
      or is_depended_on(slot, cores, roster)
  }
}

spec fn have_taken_all_they_can(cores: [Core], roster: Roster, movers: Movers) -> Bool {
  (every core in cores { not core.is_vacant() }) or has_missed_nothing(none, movers, cores, roster)
}

// Whether a core has only these one or two tasks, and they're in `group`.
spec fn has_just_a_pair(
  core: Int,
  roster: Roster,
  first: TaskSlot,
  second: TaskSlot?,
  group: GroupId?,
) -> Bool {
  roster.find(first)?.core == core and every slot: TaskSlot {
    if roster.find(slot) is some(queued) and queued.core == core {
      (slot == first or second == slot) and group == queued.task.group
    }
  }
}

// A move never takes the last task of the group whose turn it is.
proof fn holder_has_another_task(core: Core, roster: Roster, slot: TaskSlot) {
  require core.is_valid(roster), core.is_anchored(), not core.is_vacant()
  require roster.find(slot)?.core == core.number, not core.depends_on(slot, roster)
  claim any other: TaskSlot { other != slot and core.is_holders_task(other, roster) }

  prove roster.count(core.holding_group(), core.number) > 0
}

proof fn pair_gets_the_turn(
  core: Core,
  roster: Roster,
  vacant: Core,
  before: Roster,
  first: TaskSlot,
  second: TaskSlot?,
  group: GroupId?,
) {
  require core.is_valid(roster), vacant.is_valid(before), vacant.is_vacant()
  require core.has_same_tenants(vacant), identical(roster.tasks, before.tasks)
  require core.took_turn_fairly(vacant), core.seated_fairly(vacant, before)
  require core.seats_only_when_running(vacant), core.seated_safely(vacant, before)
  require has_just_a_pair(core.number, before, first, second, group)
  claim core.is_mid_turn() and core.holding_group() == group
  claim core.has_only_fresh_seats(roster)
  claim every slot: TaskSlot {
    if roster.find(slot)?.core == core.number { core.is_serving(slot, roster) }
  }

  prove before.find(first) is some(queued) and vacant.is_contending(queued.team)
  prove core.is_mid_turn()
  prove roster.count(core.holding_group(), core.number) > 0
  prove core.holding_group() == group
}

// Nothing comes between a task and a core that depends on it.
proof fn dependents_stay(cores: [Core], roster: Roster, cores_before: [Core], before: Roster) {
  require are_valid(cores, roster), are_valid(cores_before, before)
  require cores.size == cores_before.size, has_only_moved(roster, before, cores_before)
  require every index, was in cores_before {
    was.is_vacant() or cores[index].is_undisturbed_since(was)
  }

  claim every slot: TaskSlot {
    if is_depended_on(slot, cores_before, before) { is_depended_on(slot, cores, roster) }
  }
}

// Moves that follow other moves are still just moves.
proof fn moves_add_up(
  cores: [Core],
  roster: Roster,
  cores_between: [Core],
  between: Roster,
  cores_before: [Core],
  before: Roster,
) {
  require are_valid(cores, roster), are_valid(cores_between, between)
  require are_valid(cores_before, before), have_picked(cores_before, before)
  require have_picked(cores_between, between)
  require have_only_taken_work(cores_between, cores_before, between)
  require have_only_taken_work(cores, cores_between, roster)
  require has_only_moved(between, before, cores_before)
  require has_only_moved(roster, between, cores_between)
  claim have_only_taken_work(cores, cores_before, roster)
  claim has_only_moved(roster, before, cores_before)

  dependents_stay(cores_between, between, cores_before, before)
  dependents_stay(cores, roster, cores_between, between)
}
