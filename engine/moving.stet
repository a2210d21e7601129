// The stage of a tick in which the cores that have no task take work from the others.

part of scheduler

// Every core has to have picked already. A core needs at most two of its tasks, and the search
// never goes back, so it passes over O(cores) tasks in a tick, however many are waiting.
fn move_tasks(
  edit cores: List<Core>,
  edit groups: Pool<Group>,
  edit roster: Roster,
  movers: Movers,
  machine: Machine,
  now: Int,
) {
  var next = movers.first()
  if next is none { return }
  for index in 0..cores.size {
    if not cores[index].is_vacant() { continue }
    while next is some(slot) and is_needed(slot, cores, roster) { next = movers.after(slot) }
    first = next else return
    take_work(edit cores, edit groups, edit roster, movers, machine, first, index, now)
  }
}

// Gives a vacant core a task and its group's next movable one, and begins their turn.
fn take_work(
  edit cores: List<Core>,
  edit groups: Pool<Group>,
  edit roster: Roster,
  movers: Movers,
  machine: Machine,
  first: TaskSlot,
  to: Int,
  now: Int,
) {
  move_task(edit cores, edit groups, edit roster, first, to, now)
  var next = movers.friend_after(first)
  while next is some(slot) and is_needed(slot, cores, roster) { next = movers.friend_after(slot) }
  if next is some(second) {
    move_task(edit cores, edit groups, edit roster, second, to, now)
  }

  cores[to].pick(edit roster, machine)
}

fn is_needed(slot: TaskSlot, cores: [Core], roster: Roster) -> Bool {
  cores[roster.tasks.at(slot).core].needs(slot, roster)
}

// The task leaves one core and joins the other, as if it had been dequeued and enqueued. It's given
// back the slot that it has just freed, and so keeps its places among the movers and the lendable.
fn move_task(
  edit cores: List<Core>,
  edit groups: Pool<Group>,
  edit roster: Roster,
  slot: TaskSlot,
  to: Int,
  now: Int,
) {
  Queued { task, core: from, group, .. } = roster.tasks.at(slot)
  cores[from].dequeue(edit roster, slot, now)
  _ = join_core(edit cores, edit groups, edit roster, task, group, to, now)
  groups.at(group).account.moves += 1
}
