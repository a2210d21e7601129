import ../tests/scripts { Naming, make_calls, random_script }

// A team that's left behind changes no tick, so this looks at the slots that the cores hand out.
test "groups that come and go leave no teams on the cores" {
  var scheduler = Scheduler(Machine { cores: 3 })
  for number in 0..10 {
    group = GroupId(number)
    scheduler.add_group(group)
    for core in 0..3 { scheduler.enqueue(Task { id: TaskId(core), group, core }) }
    teams = scheduler.groups.at(scheduler.group_slots[group]).teams.by_core.values()
    expect teams == [0, 0, 0]

    _ = scheduler.tick()
    for core in 0..3 { scheduler.dequeue(TaskId(core)) }
    _ = scheduler.remove_group(group)
  }
}

test "nothing is kept of a removed group on a core where it has paid its debt" {
  var scheduler = Scheduler(Machine { cores: 3 })
  (guest, resident, visitor) = (GroupId(0), GroupId(1), GroupId(2))
  scheduler.add_group(guest)
  scheduler.add_group(resident)

  // The guest owes nothing on core 0. It's ahead by a tick on core 1, and by two on core 2.
  for core in 0..3 {
    scheduler.enqueue(Task { id: TaskId(core), group: guest, core, stop_ticks: Int(core == 2) })
    if core > 0 {
      scheduler.enqueue(Task { id: TaskId(10 + core), group: resident, core })
    }
  }

  _ = scheduler.tick()
  for core in 0..2 { scheduler.dequeue(TaskId(core)) }
  scheduler.dequeue(TaskId(11))  // Nothing is paid while a core is vacant.
  _ = scheduler.tick()
  scheduler.enqueue(Task { id: TaskId(11), group: resident, core: 1 })
  scheduler.dequeue(TaskId(2))
  _ = scheduler.remove_group(guest)
  expect scheduler.orphans[guest].by_core.keys().sorted() == [1, 2]
  _ = scheduler.tick()
  expect scheduler.orphans[guest].by_core.keys() == [2]
  _ = scheduler.tick()
  expect scheduler.orphans.is_empty()

  // The next group is given each slot that the guest had.
  scheduler.add_group(visitor)
  for core in 0..3 {
    scheduler.enqueue(Task { id: TaskId(core), group: visitor, core })
  }

  expect scheduler.group_slots[visitor] == 0
  expect scheduler.groups.at(0).teams.by_core.values() == [0, 0, 0]
}

test "after a tick, a group is only kept on the cores where it has a task or a debt" (seed: u32) {
  script = random_script(seed, each(Naming.all))
  var scheduler = Scheduler(script.machine)
  for round in script.rounds {
    make_calls(edit scheduler, round.calls)
    _ = scheduler.tick()
    for _, slot in scheduler.group_slots {
      for index, team in scheduler.groups.at(slot).teams.by_core {
        core = scheduler.cores[index]
        expect core.crowd(team).friends > 0 or core.is_in_debt(team)
      }
    }

    for _, teams in scheduler.orphans {
      for index, team in teams.by_core { expect scheduler.cores[index].is_in_debt(team) }
    }
  }
}
