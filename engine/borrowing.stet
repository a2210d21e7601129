// The stage of a tick in which each task that's still alone borrows a partner from another core,
// out of its group's line in lending.stet.

part of scheduler

// Every core has to have picked already, so that this only takes tasks that would have waited.
fn borrow_partners(
  edit cores: List<Core>,
  edit groups: Pool<Group>,
  roster: Roster,
  links: Links,
  now: Int,
) {
  proved require are_valid(cores, roster), agree_on_teams(cores, groups), have_distinct_ids(groups)
  proved require can_lend(groups, roster, links, now), every core in cores { core.is_at_rest() }
  claim are_valid(cores, roster)
    and have_same_choices(cores, old cores)
    and loans_are_sound(cores, roster)
  claim can_lend(groups, roster, links, now) and differ_only_in_lending(groups, old groups)
  claim count_their_loans(cores)

  for index in 0..cores.size {
    invariant are_valid(cores, roster) and have_same_choices(cores, old cores)
    invariant can_lend(groups, roster, links, now) and differ_only_in_lending(groups, old groups)
    invariant every later in index..cores.size { cores[later].guest is none }
    invariant count_their_loans(cores)
    invariant loans_are_sound(cores, roster) and guests_were_offered(cores, groups, links, now)

    tenant = cores[index].unpaired_group() else continue
    loan = find_spare(edit groups.at(tenant.slot).lendable, cores, roster, links, now) else continue
    cores[loan.home].lend()
    cores[index].host(loan)
  }
}

// Finds a group's next lendable task that isn't running at home.
fn find_spare(
  edit lendable: Lendable,
  cores: [Core],
  roster: Roster,
  links: Links,
  now: Int,
) -> Loan? {
  spec group = (old lendable).group()

  proved require links.is_valid(), lendable.is_valid(links, group, now)
  claim lendable.is_valid(links, group, now) and lendable.keeps_offers_of(old lendable, links, now)
  claim if result is some(loan) {
    is_spare(loan, cores, roster) and lendable.newly_offered(loan.slot, old lendable, links, now)
  }

  while lendable.next_candidate(links, now) is some(slot) {
    Queued { task, core: home, .. } = roster.tasks.at(slot)
    if cores[home].thread_of(slot) is not none { continue }
    runner = Runner { task: task.id, group: task.group, is_borrowed: true }
    return Loan { slot, home, runner }
  }

  none
}
