// A plain way to play a workload. It has no alarms and skips no ticks: it spells out what each job
// wants in each of its own ticks, and looks at every job before every tick.
import coresched { CoreTick, GroupId, Machine, Scheduler, Task, TaskId }
import random { Rng }
import coresched/workload { Group, Job, Step, Workload }

type Want = thread | rest

fn wants_of(job: Job) -> List<Want> {
  List.filled(job.arrives, Want.rest) + job.steps.flat_map(step => match step {
    :run(ticks) => List.filled(ticks, Want.thread)
    :sleep(ticks) => List.filled(ticks, Want.rest)
  })
}

data Played { ticks: List<List<CoreTick>>, finished_at: List<Int?> }

// A group's name is its number.
fn play_plainly(script: Workload, until: Int) -> Played {
  var scheduler = Scheduler(script.machine)
  for index, group in script.groups { scheduler.add_group(GroupId(index), group.weight) }

  var wants = script.jobs.map(wants_of), queued = Set<Int>()
  var played = Played { ticks: [], finished_at: List.filled(wants.size, none) }
  loop {
    for index, job in script.jobs {
      if wants[index].is_empty() and played.finished_at[index] is none {
        played.finished_at[index] = played.ticks.size
      }
    }

    if played.ticks.size == until or wants.all(left => left.is_empty()) { return played }
    for index, job in script.jobs {
      if wants[index].first() != :thread or queued.has(index) { continue }
      Job { core, stop_ticks, is_pinned, .. } = job
      group = GroupId(job.group.to_int() else panic("the name is a number"))
      scheduler.enqueue(Task { id: TaskId(index), group, core, stop_ticks, is_pinned })
      queued.add(index)
    }

    cores = copy scheduler.tick()
    for index, edit left in wants {
      ran = cores.any(core => core.threads.any(thread => thread.runner()?.task == TaskId(index)))
      if ran or left.first() == :rest { _ = left.remove(0) }
    }

    for runner in cores.flat_map(core => core.threads.filter_map(thread => thread.runner())) {
      if wants[Int(runner.task)].first() == :thread { continue }
      scheduler.dequeue(runner.task)
      _ = queued.swap_remove(Int(runner.task))
    }

    played.ticks.push(cores)
  }
}

fn random_workload(edit rng: Rng) -> Workload {
  machine = Machine {
    cores: 1 + rng.below(3),
    slice_ticks: 1 + rng.below(4),
    flush_ticks: rng.below(3),
    borrows: rng.below(4) > 0,
  }

  groups = List.filled_by(3, index => Group { name: "{index}", weight: u32(1 + rng.below(3)) })
  jobs = List.filled_by(rng.below(9), index => Job {
    name: "job {index}",
    group: "{rng.below(groups.size)}",
    steps: List.filled_by(rng.below(6), _ => random_step(edit rng)),
    arrives: rng.below(8),
    core: rng.below(machine.cores),
    stop_ticks: max(rng.below(8) - 5, 0),
    is_pinned: rng.below(4) == 0,
  })

  Workload { machine, groups, jobs }
}

fn random_step(edit rng: Rng) -> Step {
  if rng.below(2) == 0 { :run(rng.below(5)) } else { :sleep(rng.below(5)) }
}

test "a workload's report agrees with playing it plainly" (seed: u32) {
  var rng = random.new(seed)
  var script = random_workload(edit rng)
  until = rng.below(60)
  if each(false, true) {
    for edit job in script.jobs {
      if rng.below(4) > 0 { job.core = none }
    }
  }

  report = script.run(until)
  played = play_plainly(script, until)
  expect report.ticks == played.ticks.size
  expect report.jobs.map(job => job.name) == script.jobs.map(job => job.name)
  expect report.jobs.map(job => job.finished_at) == played.finished_at
  for now, cores in played.ticks {
    for index, core in cores { expect report.at(index, now) == core }
  }
}
