// The terms in which the claims about a core's teams are written. None of this is compiled.

part of contenders

// Whether this is what a tick on a core adds to the pass of a group with this weight. It may be
// rounded either way.
pub spec fn is_stride(step: Int, weight: Weight) -> Bool {
  0 <= step - unit_stride / Int(weight) <= 1
}

// Its exact pass, times its weight.
spec fn Team.held(self) -> Int { @pass * @tenant.weight + @remainder }

// A team whose group hasn't been removed.
pub spec fn Contenders.find(self, slot: TeamSlot) -> Team? {
  team = try @teams.get(slot)
  if team.is_orphan { none } else { team }
}

pub spec fn Contenders.task_count(self, slot: TeamSlot) -> Int { @find(slot)?.task_count else 0 }

pub spec fn Contenders.rank(self, slot: TeamSlot) -> Rank? { @find(slot)?.rank() }

pub spec fn Contenders.is_contending(self, slot: TeamSlot) -> Bool { @task_count(slot) > 0 }

// Whether a team has been charged since it was last ranked.
pub spec fn Contenders.is_stale(self, slot: TeamSlot) -> Bool {
  @find(slot) is some(team) and team.task_count > 0 and @ranking.rank_of(slot) != team.rank()
}

// Whether a team has a task here, and no other that has one is ahead of it.
pub spec fn Contenders.is_most_deserving(self, slot: TeamSlot) -> Bool {
  @find(slot) is some(best) and best.task_count > 0 and every other: TeamSlot {
    if @find(other) is some(rival) and rival.task_count > 0 {
      not rival.rank().is_ahead_of(best.rank())
    }
  }
}

// Whether every other team is as it was in `before`, and this one has the same tenant and line.
pub spec fn Contenders.changed_only(self, slot: TeamSlot, before: Contenders) -> Bool {
  @find(slot) is some(now)
    and before.find(slot) is some(was)
    and now.tenant == was.tenant
    and now.waiting == was.waiting
    and every other: TeamSlot {
      other == slot
        or (@find(other) == before.find(other) and @is_stale(other) == before.is_stale(other))
    }
}

// Whether every team but the orphans is as it was in `before`.
pub spec fn Contenders.differs_only_in_orphans(self, before: Contenders) -> Bool {
  identical(@ranking, before.ranking) and every slot: TeamSlot { @find(slot) == before.find(slot) }
}

// What a team has yet to pay, as a Debt, if it's the team or the orphan of this id.
pub spec fn Contenders.debt(self, slot: TeamSlot, id: GroupId) -> Int {
  opaque

  team = @teams.get(slot) else return 0
  if team.tenant.id == id and team.pass > @fair_pass {
    (team.pass - @fair_pass) * team.tenant.weight + team.remainder
  } else {
    0
  }
}

pub spec fn Contenders.has_debts_of(self, before: Contenders) -> Bool {
  every slot: TeamSlot {
    every id: GroupId { @debt(slot, id) == before.debt(slot, id) }
  }
}

pub spec fn Contenders.has_other_debts_of(self, id: GroupId, before: Contenders) -> Bool {
  every slot: TeamSlot {
    every other: GroupId {
      other == id or @debt(slot, other) == before.debt(slot, other)
    }
  }
}

// Whether the next tick is shared by the same teams, in the same order, as it would be in `before`.
// A sleeper that owes nothing has no part in it.
pub spec fn Contenders.shares_like(self, before: Contenders) -> Bool {
  identical(@ranking, before.ranking)
    and @fair_pass == before.fair_pass
    and @has_debts_of(before)
    and every slot: TeamSlot {
      if @teams.get(slot) is some(team) {
        before.teams.get(slot) is some(was) and team == Team { ..was, is_orphan: team.is_orphan }
      } else {
        before.is_spent(slot)
      }
    }
}

// Whether each team is as it was in `before`, or had no task and no pass above `up_to`, and is
// gone. Any holder has been charged for a tick.
spec fn Contenders.has_only_lost_sleepers(
  self,
  before: Contenders,
  holder: TeamSlot?,
  up_to: Int,
) -> Bool {
  identical(@ranking, before.ranking) and every slot: TeamSlot {
    if @teams.get(slot) is none and before.teams.get(slot) is some(was) {
      was.task_count == 0 and was.pass <= up_to
    } else if holder == slot {
      @teams.get(slot) is some(now)
        and before.teams.get(slot) is some(was)
        and now == Team { ..was, pass: now.pass, remainder: now.remainder }
        and now.held() == was.held() + unit_stride
        and is_stride(now.pass - was.pass, was.tenant.weight)
    } else {
      @teams.get(slot) == before.teams.get(slot)
    }
  }
}

// Whether the teams that have gone since `before` are just these, apart from any orphans.
pub spec fn Contenders.lacks_just(self, forgotten: [Team], before: Contenders) -> Bool {
  @lacks_just_more(forgotten, [], before)
}

// The same, of a list that already had the `earlier` teams in it.
spec fn Contenders.lacks_just_more(
  self,
  forgotten: [Team],
  earlier: [Team],
  before: Contenders,
) -> Bool {
  (every slot: TeamSlot {
    if @find(slot) is none and before.find(slot) is some(was) { forgotten.has(was) }
  })
    and (every team in earlier { forgotten.has(team) })
    and every team in forgotten {
      team.is_orphan
        or earlier.has(team)
        or any slot: TeamSlot { before.find(slot) == team and @find(slot) is none }
    }
}

// Whether each team has a task or a debt.
pub spec fn Contenders.is_tidy(self) -> Bool {
  opaque

  claim if result {
    every slot: TeamSlot {
      if @find(slot) is some(team) { team.task_count > 0 or @debt(slot, team.tenant.id) > 0 }
    }
  }

  every slot: TeamSlot {
    if @teams.get(slot) is some(team) { team.task_count > 0 or team.pass > @fair_pass }
  }
}

// Whether a slot has no team that has a task or a debt.
spec fn Contenders.is_spent(self, slot: TeamSlot) -> Bool {
  if @teams.get(slot) is some(team) { team.task_count == 0 and team.pass <= @fair_pass }
}
