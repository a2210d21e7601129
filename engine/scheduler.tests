// A team that's left behind changes no tick, so this looks at the slots that the cores hand out.
test "groups that come and go leave no teams on the cores" {
  var scheduler = Scheduler(Machine { cores: 3 })
  for number in 0..10 {
    group = GroupId(number)
    scheduler.add_group(group)
    for core in 0..3 { scheduler.enqueue(Task { id: TaskId(core), group, core }) }
    teams = scheduler.groups.at(scheduler.group_slots[group]).teams.values()
    expect teams == [0, 0, 0]

    _ = scheduler.tick()
    for core in 0..3 { scheduler.dequeue(TaskId(core)) }
    _ = scheduler.remove_group(group)
  }
}
