// How a queued task passes from one group to another.

part of scheduler

// Hands a waiting or running task over to another group. It stays on its core, gives up any thread,
// and joins the back of its new group's line.
pub fn Scheduler.hand_over(edit self, id: TaskId, group: GroupId) fails Refusal {
  slot = @task_slots.get(id) else fail :unknown_task(id)
  heir = @group_slots.get(group) else fail :unknown_group(group)
  if @roster.tasks.at(slot).group == heir { return }
  @transfer(id, heir)
}

// The task leaves one group and joins the other, as if it had been dequeued and enqueued.
fn Scheduler.transfer(edit self, id: TaskId, heir: GroupSlot) {
  Queued { task, core, .. } = @take_out(id) else never
  @put_in(Task { ..task, group: @groups.at(heir).id }, heir, core)
}
