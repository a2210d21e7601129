// What handovers may change, and what they leave alone. None of this is compiled.

part of scheduler

spec fn Scheduler.has_groups_of(self, before: Scheduler) -> Bool {
  identical(@group_slots, before.group_slots)
    and every slot: GroupSlot { @groups.get(slot)?.id == before.groups.get(slot)?.id }
}

// Whether each task that's as it was in `before` has the same place in line, and any other that's
// waiting has joined since.
spec fn Scheduler.has_lines_of(self, before: Scheduler) -> Bool {
  @roster.waiting.next_ticket() >= before.roster.waiting.next_ticket() and every id: TaskId {
    if @task(id) == before.task(id) {
      @waiting_since(id) == before.waiting_since(id)
    } else {
      if @waiting_since(id) is some(since) { since >= before.roster.waiting.next_ticket() }
    }
  }
}

// All that a run of the handovers that were waiting in `before` leaves true.
spec fn Scheduler.is_finishing_handovers_of(self, before: Scheduler) -> Bool {
  @has_only_finished_handovers(before)
    and @has_groups_of(before)
    and @has_lines_of(before)
    and @keeps_ranks_of(before)
    and @machine == before.machine
    and identical(@latest, before.latest)
    and (every id: TaskId {
      if before.is_up_next(id) and @task(id) == before.task(id) { @is_up_next(id) }
    })
    and every id: GroupId {
      @group(id)?.weight == before.group(id)?.weight
        and every core: Int { @debt(id, core) == before.debt(id, core) }
    }
}

proof fn holders_have_tasks(scheduler: Scheduler) {
  claim every core: Int {
    if scheduler.turn_holder(core) is some(group) { scheduler.roster.count(group, core) > 0 }
  }
}

// One more finished handover leaves all of that true.
proof fn handovers_add_up(now: Scheduler, between: Scheduler, before: Scheduler, id: TaskId) {
  require between.is_finishing_handovers_of(before), between.grip(id)?.stop_left == 0
  require now.has_handed(id, between.heir(id), between), now.heir(id) is none, now.grip(id) is none
  require every other: TaskId {
    now.core_of(other) == between.core_of(other)
      and (other == id or now.has_left_alone(other, between))
      and (if other != id and between.is_up_next(other) { now.is_up_next(other) })
  }

  require now.has_groups_of(between), now.has_lines_of(between), now.keeps_turns_of(between)
  require now.keeps_ranks_of(between)
  require now.machine == between.machine, identical(now.latest, between.latest)
  require every group: GroupId {
    now.account(group) == between.account(group)
      and now.group(group)?.weight == between.group(group)?.weight
      and every core: Int { now.debt(group, core) == between.debt(group, core) }
  }

  claim now.is_finishing_handovers_of(before)

  prove between.has_left_alone(id, before) and now.task(id) != before.task(id)
  prove now.has_only_finished_handovers(before)
  prove now.has_lines_of(before)
  prove now.keeps_ranks_of(before)
}
