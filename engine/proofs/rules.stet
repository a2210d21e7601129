// Why the claims of a tick give the three rules of rules.stet. None of this is compiled.

part of scheduler

proof fn lone_task_deserves_its_core(scheduler: Scheduler) {
  claim every id: TaskId {
    every group: GroupId {
      if scheduler.task(id) is some(mine)
          and scheduler.core_of(id) is some(core)
          and scheduler.is_alone_and_next(mine, core)
          and scheduler.deserves(group, core) {
        group == mine.group
      }
    }
  }

  prove every slot: TaskSlot {
    if scheduler.roster.find(slot) is some(queued) {
      scheduler.task(queued.task.id) == queued.task
        and scheduler.core_of(queued.task.id) == queued.core
    }
  }
}

proof fn lone_task_runs(before: Scheduler, ticks: [CoreTick]) {
  require ticks.size == before.cores.size
  require every index, tick in ticks {
    before.roster.count(none, index) == 0 or before.is_fair_turn(index, tick)
  }

  require every index, tick in ticks {
    before.roster.count(none, index) == 0 or before.runs_only_friends(index, tick)
  }

  require every index, tick in ticks { before.is_fair_seating(index, tick) }

  claim every id: TaskId {
    if before.task(id) is some(mine)
        and before.core_of(id) is some(home)
        and before.is_alone_and_next(mine, home) {
      ticks.get(home) is some(core)
        and core.holder == mine.group
        and (core.phase is :flushing or any thread in core.threads { thread.runner()?.task == id })
    }
  }

  lone_task_deserves_its_core(before)
}

proof fn holder_pays_for_its_idleness(ticks: [CoreTick]) {
  claim every id: GroupId {
    ticks.sum(tick => tick.idles_for(id))
      == ticks.sum(core => if core.holder == id { core.forced_idle() } else { 0 })
  }
}
