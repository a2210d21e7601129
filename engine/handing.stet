// How a queued task passes from one group to another.

part of scheduler

// Hands a waiting or running task over to another group. It stays on its core, gives up any thread,
// and joins the back of its new group's line.
//
// A running task keeps its thread for the stop ticks that it has left. It stays in its old group
// until then if that has another task on the core, the machine has a flush, or the new group is in
// debt there. Don't let it start on its new group's work while `tick` shows it under the old one.
pub fn Scheduler.hand_over(edit self, id: TaskId, group: GroupId) fails Refusal {
  slot = @task_slots.get(id) else fail :unknown_task(id)
  heir = @group_slots.get(group) else fail :unknown_group(group)
  queued = @roster.tasks.at(slot)
  if heir == queued.group {
    _ = @heirs.swap_remove(id)
    return
  }

  stop = @cores[queued.core].ask_to_stop(slot) else return @transfer(id, heir)
  if @may_stop_under(heir, queued) {
    @transfer(id, heir)
    @cores[queued.core].resume_stop(edit @roster, @task_slots[id], stop)
  } else {
    @heirs[id] = heir
  }
}

// Whether a task's new group may hold the core while the task stops. It mustn't run beside the old
// group or amid state that should be flushed, and a debtor would take the others' shares.
fn Scheduler.may_stop_under(self, heir: GroupSlot, queued: Queued) -> Bool {
  core = @cores[queued.core]
  is_in_debt = @groups.at(heir).teams.get(queued.core) is some(team) and core.is_in_debt(team)
  core.crowd(queued.team).friends == 1 and @machine.flush_ticks == 0 and not is_in_debt
}

// Hands over the tasks that have stopped in the latest tick.
fn Scheduler.finish_handovers(edit self) {
  if @heirs.is_empty() { return }
  for core in 0..@cores.size {
    for thread in 0..2 {
      id = @cores[core].stopped_task(thread) else continue
      if @heirs.get(id) is some(heir) { @transfer(id, heir) }
    }
  }
}

// The task leaves one group and joins the other, as if it had been dequeued and enqueued.
fn Scheduler.transfer(edit self, id: TaskId, heir: GroupSlot) {
  Queued { task, core, .. } = @take_out(id) else never
  @put_in(Task { ..task, group: @groups.at(heir).id }, heir, core)
}
