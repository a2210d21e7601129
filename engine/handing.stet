// How a queued task passes from one group to another.

part of scheduler

// Hands a waiting or running task over to another group. It stays on its core, gives up any thread,
// and joins the back of its new group's line.
//
// A running task keeps its thread for the stop ticks that it has left, and stays in its old group
// until then. Don't let it start on its new group's work while `tick` shows it under the old one.
pub fn Scheduler.hand_over(edit self, id: TaskId, group: GroupId) fails Refusal {
  slot = @task_slots.get(id) else fail :unknown_task(id)
  heir = @group_slots.get(group) else fail :unknown_group(group)
  Queued { core, group: owner, .. } = @roster.tasks.at(slot)
  if heir == owner {
    _ = @heirs.swap_remove(id)
  } else if @cores[core].ask_to_stop(slot) {
    @heirs[id] = heir
  } else {
    @transfer(id, heir)
  }
}

// Hands over the tasks that have stopped in the latest tick.
fn Scheduler.finish_handovers(edit self) {
  if @heirs.is_empty() { return }
  for core in 0..@cores.size {
    for thread in 0..2 {
      id = @cores[core].stopped_task(thread) else continue
      if @heirs.get(id) is some(heir) { @transfer(id, heir) }
    }
  }
}

// The task leaves one group and joins the other, as if it had been dequeued and enqueued.
fn Scheduler.transfer(edit self, id: TaskId, heir: GroupSlot) {
  Queued { task, core, .. } = @take_out(id) else never
  @put_in(Task { ..task, group: @groups.at(heir).id }, heir, core)
}
