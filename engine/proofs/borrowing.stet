// What borrowing needs, what it may change, and what it leaves alone. None of this is compiled.

part of scheduler

// Whether each group has a line of just its own lendable tasks.
spec fn can_lend(groups: Pool<Group>, roster: Roster, links: Links, now: Int) -> Bool {
  links.is_valid()
    and (every slot: TaskSlot {
      if roster.find(slot) is some(queued) and queued.task.is_lendable() {
        links.is_in(LineName { group: queued.task.group }, slot)
      } else {
        links.place(slot) is none
      }
    })
    and every slot: GroupSlot {
      if groups.get(slot) is some(group) { group.lendable.is_valid(links, group.id, now) }
    }
}

// One group's task joining or leaving its line of lendable tasks disturbs no other group's line.
proof fn other_lenders_stay_valid(before: Scheduler, links: Links, slot: TaskSlot, group: GroupId) {
  require every other: TaskSlot {
    other == slot or links.place(other) == before.lending_links.place(other)
  }

  require links.place(slot) is none or links.is_in(LineName { group }, slot)
  require before.roster.find(slot) is none or before.roster.find(slot)?.task.group == group
  claim every at: GroupSlot {
    if before.groups.get(at) is some(other) and other.id != group {
      other.lendable.is_valid(links, other.id, before.now)
    }
  }
}

spec fn have_same_choices(cores: [Core], before: [Core]) -> Bool {
  have_same_tenants(cores, before)
    and every index, core in cores { core.has_choice_of(before[index]) }
}

// Whether a loan describes a queued task that has no thread at home.
spec fn is_spare(loan: Loan, cores: [Core], roster: Roster) -> Bool {
  roster.find(loan.slot) is some(queued)
    and loan.home == queued.core
    and loan.runner == Runner { task: queued.task.id, group: queued.task.group, is_borrowed: true }
    and 0 <= loan.home < cores.size
    and not cores[loan.home].is_seated(loan.slot)
}

// Whether each guest is a spare task that may be lent, has room to run, and is lent only once.
spec fn loans_are_sound(cores: [Core], roster: Roster) -> Bool {
  (every core in cores {
    if core.guest is some(loan) {
      is_spare(loan, cores, roster)
        and roster.find(loan.slot)?.task.is_lendable() == true
        and core.seated() < 2
    }
  })
    and every i, first in cores {
      every j, second in cores {
        if first.guest is some(loan) and second.guest?.slot == loan.slot { i == j }
      }
    }
}

spec fn loans_from(home: Int, cores: [Core]) -> Int {
  cores.count(core => core.guest?.home == home)
}

spec fn count_their_loans(cores: [Core]) -> Bool {
  every index, core in cores { core.lent == loans_from(index, cores) }
}

spec fn guests_were_offered(cores: [Core], groups: Pool<Group>, links: Links, now: Int) -> Bool {
  every core in cores {
    every slot: GroupSlot {
      if core.guest is some(loan)
          and groups.get(slot) is some(group)
          and group.id == loan.runner.group {
        group.lendable.has_offered(loan.slot, links, now)
      }
    }
  }
}

spec fn differ_only_in_lending(groups: Pool<Group>, before: Pool<Group>) -> Bool {
  every slot: GroupSlot {
    if groups.get(slot) is some(group) {
      before.get(slot) is some(was) and identical(group, Group { ..was, lendable: group.lendable })
    } else {
      before.get(slot) is none
    }
  }
}
