// The three rules of SPEC.md, as the owner of a task would put them, about what the real `tick`
// returns. Nothing calls this. It's only here to be proved.

part of scheduler

fn tick_by_the_rules(edit scheduler: Scheduler) -> List<CoreTick> {
  spec before = old scheduler

  claim result.size == before.machine.cores

  // The task beside mine is in my group.
  claim every core in result {
    if core.threads[0] is :runs(a) and core.threads[1] is :runs(b) {
      before.task(a.task) is some(mine) and before.task(b.task)?.group == mine.group
    }
  }

  // If my task is alone and its group is next, it runs now, or the core is being flushed for it.
  claim every id: TaskId {
    if before.task(id) is some(mine)
        and before.core_of(id) is some(home)
        and before.is_alone_and_next(mine, home) {
      result.get(home) is some(core)
        and core.holder == mine.group
        and (core.phase is :flushing or any thread in core.threads { thread.runner()?.task == id })
    }
  }

  // I pay for the forced idle threads of the cores that I hold, and for no others.
  claim every id: GroupId {
    if before.account(id) is some(was) {
      scheduler.account(id) is some(now)
        and now.unpaired_idle + now.changeover_idle
          == was.unpaired_idle
            + was.changeover_idle
            + result.sum(core => if core.holder == id { core.forced_idle() } else { 0 })
    }
  }

  // All else that's claimed of `advance` is true of `tick` too, up to the handovers that follow it.
  claim Scheduler.advance.calls.size == 1 and result == scheduler.latest

  ticks = copy scheduler.tick()
  proof lone_task_runs(before, ticks)
  proof holder_pays_for_its_idleness(ticks)
  ticks
}

// Whether a task has no partner on its core, the last turn there is over, no task there is slow to
// stop, and its group ranks ahead of all the others.
spec fn Scheduler.is_alone_and_next(self, mine: Task, home: Int) -> Bool {
  @cores.get(home) is some(core)
    and not core.is_mid_turn()
    and @rank(mine.group, home) is some(rank)
    and every id: TaskId {
      if @task(id) is some(other) and @core_of(id) == home {
        other.stop_ticks == 0
          and (id == mine.id
            or (@rank(other.group, home) is some(rival) and rank.is_ahead_of(rival)))
      }
    }
}
