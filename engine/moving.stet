// The stage of a tick in which the cores that have no task take work from the others.

part of scheduler

// Every core has to have picked already. A core needs at most two of its tasks, and the search
// never goes back, so it passes over O(cores) tasks in a tick, however many are waiting.
fn move_tasks(
  edit cores: List<Core>,
  edit groups: Pool<Group>,
  edit roster: Roster,
  movers: Movers,
  machine: Machine,
) {
  proved require are_consistent(cores, groups, roster), have_picked(cores, roster)
  proved require are_the_movers(movers, roster)
  claim are_consistent(cores, groups, roster) and have_picked(cores, roster)
  claim have_only_taken_work(cores, old cores, roster) and differ_only_by_moves(groups, old groups)
  claim has_only_moved(roster, old roster, old cores)
  claim have_taken_all_they_can(cores, roster, movers)

  var next = movers.first()
  if next is none { return }
  for index in 0..cores.size {
    invariant are_consistent(cores, groups, roster) and have_picked(cores, roster)
    invariant have_only_taken_work(cores, old cores, roster)
    invariant has_only_moved(roster, old roster, old cores)
    invariant differ_only_by_moves(groups, old groups) and are_the_movers(movers, roster)
    invariant every done in 0..index { not cores[done].is_vacant() }
    invariant has_missed_nothing(next, movers, cores, roster)

    if not cores[index].is_vacant() { continue }
    while next is some(slot) and is_needed(slot, cores, roster) {
      invariant has_missed_nothing(next, movers, cores, roster)

      next = movers.after(slot)
    }

    first = next else return
    spec cores_before = cores
    spec before = roster
    take_work(edit cores, edit groups, edit roster, movers, machine, first, index)
    proof dependents_stay(cores, roster, cores_before, before)
    proof moves_add_up(cores, roster, cores_before, before, old cores, old roster)
  }
}

// Gives a vacant core a task and its group's next movable one, and begins their turn.
fn take_work(
  edit cores: List<Core>,
  edit groups: Pool<Group>,
  edit roster: Roster,
  movers: Movers,
  machine: Machine,
  first: TaskSlot,
  to: Int,
) {
  spec group = movers.group(first)

  proved require are_consistent(cores, groups, roster), have_picked(cores, roster)
  proved require are_the_movers(movers, roster), cores.get(to)?.is_vacant() == true
  proved require group is not none, not is_depended_on(first, cores, roster)
  claim are_consistent(cores, groups, roster) and have_picked(cores, roster)
  claim have_only_taken_work(cores, old cores, roster) and differ_only_by_moves(groups, old groups)
  claim has_only_moved(roster, old roster, old cores) and not cores[to].is_vacant()

  move_task(edit cores, edit groups, edit roster, first, to)
  prove has_only_moved(roster, old roster, old cores)
  proof dependents_stay(cores, roster, old cores, old roster)
  var next = movers.friend_after(first)
  while next is some(slot) and is_needed(slot, cores, roster) {
    invariant if next is some(friend) { movers.is_later_friend(friend, first) }

    next = movers.friend_after(slot)
  }

  prove if next is some(second) { second != first and movers.group(second) == group }
  if next is some(second) { move_task(edit cores, edit groups, edit roster, second, to) }

  prove have_only_lost_tasks(cores, old cores, to)
  prove has_only_moved(roster, old roster, old cores)
  prove has_just_a_pair(to, roster, first, next, group)
  prove differ_only_by_moves(groups, old groups)
  spec cores_before = cores
  spec before = roster
  cores[to].pick(edit roster, machine)
  proof others_stay_valid(cores_before, before, roster, to)
  proof pair_gets_the_turn(cores[to], roster, cores_before[to], before, first, next, group)
  prove cores[to].has_taken_work((old cores)[to], roster)
}

fn is_needed(slot: TaskSlot, cores: [Core], roster: Roster) -> Bool {
  proved require are_valid(cores, roster)
  claim result == is_depended_on(slot, cores, roster)

  cores[roster.tasks.at(slot).core].needs(slot, roster)
}

// The task leaves one core and joins the other, as if it had been dequeued and enqueued. It's given
// back the slot that it has just freed, and so keeps its places among the movers and the lendable.
fn move_task(
  edit cores: List<Core>,
  edit groups: Pool<Group>,
  edit roster: Roster,
  slot: TaskSlot,
  to: Int,
) {
  proved require are_consistent(cores, groups, roster), 0 <= to < cores.size
  proved require roster.find(slot) is some(queued)
    and queued.core != to
    and not cores[queued.core].is_vacant()
    and cores[queued.core].is_anchored()
  proved require not is_depended_on(slot, cores, roster)
  claim are_consistent(cores, groups, roster) and differ_only_by_moves(groups, old groups)
  claim roster.has_moved(slot, to, old roster)

  // No turn ends, no task leaves a thread, and no group loses a debt or a credit.
  claim have_only_lost_tasks(cores, old cores, to)
  claim every index, core in cores { core.has_debts_of((old cores)[index]) }

  Queued { task, core: from, group, .. } = roster.tasks.at(slot)
  proof holder_has_another_task(cores[from], roster, slot)
  cores[from].dequeue(edit roster, slot)
  proof others_stay_valid(old cores, old roster, roster, from)
  prove cores[from].is_undisturbed_since((old cores)[from])
  prove are_valid(cores, roster) and agree_on_teams(cores, groups)
  _ = join_core(edit cores, edit groups, edit roster, task, group, to)
  groups.at(group).account.moves += 1
  prove every id: GroupId { roster.count(id, none) == (old roster).count(id, none) }
  prove differ_only_by_moves(groups, old groups) and roster.has_moved(slot, to, old roster)
  prove every other: TaskSlot { roster.find(other)?.group == (old roster).find(other)?.group }
  prove have_tasks_of(groups, roster)
}
