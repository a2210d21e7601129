// Times the scheduler on busy machines, where one task finishes and another starts in every tick,
// and then a large scripted workload, with its jobs' cores named and left to the scheduler.
import coresched { GroupId, Machine, Scheduler, Task, TaskId }
import random { Rng }
import coresched/workload { Group, Job, Workload }

fn random_task(edit rng: Rng, id: Int, cores: Int, groups: Int) -> Task {
  Task { id: TaskId(id), group: GroupId(rng.below(groups)), core: rng.below(cores) }
}

// A slice of one tick is the worst case, since every core then picks afresh in every tick.
fn time_ticks(cores: Int, groups: Int, tasks: Int) {
  var rng = random.new(1), scheduler = Scheduler(Machine { cores, slice_ticks: 1 })
  for group in 0..groups {
    scheduler.add_group(GroupId(group), weight: u32(1 + rng.below(4)))
  }

  for id in 0..tasks { scheduler.enqueue(random_task(edit rng, id, cores, groups)) }

  core_ticks = 8_192_000
  start = Clock.monotonic()
  var busy = 0
  for _ in 0..core_ticks / cores {
    for core in scheduler.tick() { busy += core.busy() }
    id = rng.below(tasks)
    scheduler.dequeue(TaskId(id))
    scheduler.enqueue(random_task(edit rng, id, cores, groups))
  }

  nanos = (Clock.monotonic() - start).micros() * 1000 / core_ticks
  load = "{cores} cores, {groups} groups, {tasks} tasks"
  Console.print("{load}: {nanos} ns a core tick, {50 * busy / core_ticks}% busy")
}

fn time_workload(cores: Int, groups: Int, jobs: Int, names_cores: Bool) {
  var rng = random.new(2)
  workload = Workload {
    machine: Machine { cores, slice_ticks: 10, flush_ticks: 1 },
    groups: List.filled_by(groups, index => Group { name: "{index}" }),
    jobs: List.filled_by(jobs, index => Job {
      name: "{index}",
      group: "{rng.below(groups)}",
      steps: [:run(rng.below(50)), :sleep(rng.below(50)), :run(rng.below(50))],
      arrives: index,
      core: if names_cores { rng.below(cores) } else { none },
    }),
  }

  start = Clock.monotonic()
  report = workload.run()
  took = Clock.monotonic() - start
  moves = report.groups.sum(group => group.account.moves)
  Console.print("{jobs} scripted jobs, {report.ticks} ticks, {moves} moves: {took}")
}

fn main() {
  time_ticks(cores: 64, groups: 100, tasks: 1000)
  time_ticks(cores: 64, groups: 10, tasks: 1_000_000)
  time_ticks(cores: 1024, groups: 1, tasks: 1500)
  time_ticks(cores: 256, groups: 100_000, tasks: 1_000_000)
  time_workload(cores: 64, groups: 1000, jobs: 200_000, names_cores: true)
  time_workload(cores: 64, groups: 1000, jobs: 200_000, names_cores: false)
}
