import ./coresched { Account }

fn workload(jobs: List<Job>, machine: Machine = Machine {}) -> Workload {
  Workload { machine, groups: [Group { name: "ann" }, Group { name: "bo" }], jobs }
}

fn job(group: Str, steps: List<Step>) -> Job { Job { name: "build", group, steps, core: 0 } }

fn loose(group: Str, steps: List<Step>) -> Job { Job { name: "build", group, steps } }

test "a report has the timelines, the shares and the lost capacity" {
  jobs: List<Job> = [job("ann", [:run(4)]), job("bo", [:run(2)]), job("bo", [:run(2)])]
  report = workload(jobs, Machine { slice_ticks: 2 }).run()
  spans = report.timelines[0].map(span => (span.start, span.ticks, span.each_tick.forced_idle()))
  expect spans == [(0, 2, 1), (2, 2, 0), (4, 2, 0)]
  expect report.at(0, 3)?.holder == GroupId(1)
  expect report.at(0, 6) is none and report.at(0, -1) is none and report.at(1, 0) is none
  expect report.groups[0].account == Account { ran: 4, unpaired_idle: 2 }
  expect report.groups.map(group => group.share) == [0.6, 0.4]
  expect report.jobs.map(done => done.finished_at) == [6, 4, 4]
  expect report.capacity == Capacity { total: 12, ran: 8, forced_idle: 2 }
  expect report.capacity.unused() == 2 and report.capacity.lost_to_isolation() == 2.0 / 12.0
}

test "a job arrives, sleeps and passes over empty steps" {
  steps: List<Step> = [:run(0), :run(2), :sleep(0), :run(1), :sleep(4), :run(1), :sleep(2)]
  report = workload([Job { ..job("ann", steps), arrives: 10 }]).run()
  expect report.jobs == [JobResult { name: "build", ran: 4, finished_at: 20 }]
  expect report.timelines[0].map(span => span.ticks) == [10, 3, 4, 1, 2]
}

test "a job keeps its turn across a sleep of no ticks" {
  jobs: List<Job> = [job("ann", [:run(1), :sleep(0), :run(1)]), job("bo", [:run(1)])]
  report = workload(jobs, Machine { slice_ticks: 2 }).run()
  expect report.jobs.map(done => done.finished_at) == [2, 3]
}

test "a timeline shows when a job is stopping" {
  jobs: List<Job> = [Job { ..job("ann", [:run(10)]), stop_ticks: 4 }]
  spans = workload(jobs, Machine { slice_ticks: 4 }).run().timelines[0]
  expect spans.map(span => (span.ticks, span.each_tick.threads[0].runner()?.is_stopping))
    == [(4, false), (4, true), (2, false)]
}

test "an empty run loses nothing" {
  report = workload([job("ann", [])]).run()
  expect report.ticks == 0 and report.jobs[0].finished_at == 0
  expect report.groups[0].share == 0.0 and report.capacity.lost_to_isolation() == 0.0
}

test "a run can be cut short" {
  report = workload([job("ann", [:run(Int.max_value())]), job("ann", [:run(3)])]).run(until: 3)
  expect report.jobs.map(done => (done.ran, done.finished_at)) == [(3, none), (3, 3)]
}

test "a run stops at an `until` that falls in a quiet stretch" {
  until = each(0..=12)
  sleeper = Job { ..job("ann", [:run(1), :sleep(5), :run(1)]), arrives: 4 }
  report = workload([sleeper]).run(until)
  expect report.ticks == min(until, 11) and report.capacity.total == 2 * min(until, 11)
  expect report.timelines[0].sum(span => span.ticks) == report.ticks
  expect report.jobs[0].ran == Int(until > 4) + Int(until > 10)
  expect report.jobs[0].finished_at == if until > 10 { some(11) } else { none }
}

test "a pinned job waits for its own core" {
  is_pinned = each(false, true)
  jobs: List<Job> = [
    job("ann", [:run(1)]),
    Job { ..job("bo", [:run(1)]), is_pinned },
    Job { ..job("bo", [:run(1)]), core: 1 },
  ]

  report = workload(jobs, Machine { cores: 2 }).run()
  expect report.jobs[1].finished_at == if is_pinned { 2 } else { 1 }
  expect report.groups[1].account.borrowed == if is_pinned { 0 } else { 1 }
}

test "a job with no core is placed each time that it arrives or wakes" {
  jobs: List<Job> = [
    loose("ann", [:run(1), :sleep(2), :run(1)]),
    Job { ..job("bo", [:run(9)]), arrives: 2 },
  ]
  report = workload(jobs, Machine { cores: 2 }).run()
  expect report.at(0, 0)?.holder == GroupId(0) and report.at(1, 3)?.holder == GroupId(0)
  expect report.capacity.forced_idle == 0
}

test "a report counts the moves, and naming every core avoids them" {
  core: Int? = if each(false, true) { 0 } else { none }
  (finished_at, forced_idle, moves) = if core is none {
    ([12, 2, 14], 3, 1)
  } else {
    ([25, 7, 29], 29, 0)
  }

  report = Workload {
    machine: Machine { cores: 2, slice_ticks: 4, flush_ticks: 1 },
    groups: [Group { name: "a" }, Group { name: "b" }, Group { name: "c" }],
    jobs: [
      Job { name: "a1", group: "a", core, steps: [:run(12)] },
      Job { name: "b1", group: "b", core, steps: [:run(2)] },
      Job { name: "c1", group: "c", core, steps: [:run(6), :sleep(2), :run(3)] },
    ],
  }.run()

  expect report.jobs.filter_map(done => done.finished_at) == finished_at
  expect report.capacity.forced_idle == forced_idle
  expect report.groups.map(group => group.account.moves) == [0, 0, moves]
}

test "of jobs that stop in the same tick, the one on the highest core is dequeued last" {
  jobs: List<Job> = [
    Job { ..job("ann", [:run(1)]), core: 2 },
    Job { ..job("ann", [:run(1)]), core: 1 },
    Job { ..loose("ann", [:run(1)]), arrives: 1 },
  ]

  expect workload(jobs, Machine { cores: 3 }).run().at(2, 1)?.holder == GroupId(0)
}

test "of two jobs that stop on the same core, the one on the second thread is dequeued last" {
  // Core 2 borrows its partner from core 1.
  jobs: List<Job> = [
    Job { ..job("ann", [:run(1)]), core: 1 },
    Job { ..job("bo", [:run(1)]), core: 1 },
    Job { ..job("bo", [:run(1)]), core: 2 },
    Job { ..loose("bo", [:run(1)]), arrives: 1 },
  ]

  report = workload(jobs, Machine { cores: 3 }).run()
  expect report.at(2, 0)?.borrowed() == 1
  expect report.at(1, 1)?.holder == GroupId(1)
}

test "a job that's slow to stop keeps a stranger waiting" {
  stop_ticks = each(0..3)
  jobs: List<Job> = [Job { ..job("ann", [:run(9)]), stop_ticks }, job("bo", [:run(1)])]
  expect workload(jobs).run().jobs[1].finished_at == 2 + stop_ticks
}

test "a group keeps what it's owed if one job ends in the tick that another arrives or wakes" {
  // Ann overstays until tick 21. Bo's first job then ends in tick 26, when 16 more are owed.
  second = each(Job { ..job("bo", [:run(16)]), arrives: 26 }, job("bo", [:sleep(26), :run(16)]))
  slow = Job { ..job("ann", [:run(99)]), stop_ticks: 20 }
  report = workload([slow, job("bo", [:run(5)]), second]).run(until: 50)
  expect report.jobs.map(done => done.finished_at) == [none, 26, 42]
}

test "jobs that arrive or wake in the same tick line up as they're listed" {
  // Each is ready in tick 3, and the sleepers' alarms are set at different times.
  ways: List<Job> = [
    Job { ..job("ann", [:run(1)]), arrives: 3 },
    job("ann", [:sleep(3), :run(1)]),
    Job { ..job("ann", [:sleep(1), :run(1)]), arrives: 2 },
  ]

  report = workload([ways[each(0..3)], ways[each(0..3)], ways[each(0..3)]]).run()
  expect report.at(0, 3)?.threads[0].runner()?.task == TaskId(0)
  expect report.jobs.map(done => done.finished_at) == [4, 4, 5]
}

test "a group's weight sets its share" {
  groups: List<Group> = [Group { name: "ann" }, Group { name: "bo", weight: 3 }]
  jobs: List<Job> = [job("ann", [:run(99)]), job("bo", [:run(99)])]
  expect Workload { groups, jobs }.run(until: 40).groups.map(group => group.share) == [0.25, 0.75]
}

test "the far future takes no time to reach, and overflows nothing" {
  last = Int.max_value()
  late = Job { ..job("ann", [:run(1), :sleep(last), :run(1)]), arrives: last - 5, stop_ticks: last }
  report = workload([late], Machine { cores: 3, slice_ticks: last, flush_ticks: last }).run()
  expect report.jobs[0].finished_at is none
  expect report.capacity == Capacity { total: i128(last) * 6, ran: 1, forced_idle: 0 }
}

test "a script's mistakes are refused" {
  twins = Workload { groups: [Group { name: "ann" }, Group { name: "ann" }], jobs: [] }
  expect twins.run() fails :duplicate_group("ann")
  expect workload([job("cy", [])]).run() fails :unknown_group("build", "cy")
  expect workload([Job { ..job("bo", []), core: each(-1, 1) }]).run() fails :unknown_core(
    "build",
    _,
  )
}

test "a script fails for its groups first, and then for each job's group and core in turn" {
  ann = Group { name: "ann" }
  lint = Job { name: "lint", group: "cy", core: 5, steps: [] }
  expect mistake([ann], [lint]) == "job lint is in group cy, which isn't listed"
  expect mistake([ann, ann], [lint]) == "two groups are named ann"
  expect mistake([ann], [Job { ..lint, group: "ann" }, job("cy", [])])
    == "job lint is on core 5, which the machine doesn't have"
}

fn mistake(groups: List<Group>, jobs: List<Job>) -> Text {
  _ = Workload { groups, jobs }.run() catch reason { return "{reason}" }
  panic("the script was played")
}

expect "{Mistake.duplicate_group("ann")}" == "two groups are named ann"

type Few = Int where 0 <= it <= 6
data Sketch { is_ann: Bool, core: Few, arrives: Few, stop_ticks: Few, steps: [(Few, Few); 2] }

test "every job gets its work done, and the accounts match the timelines" (
  sketches: List<Sketch>,
  flush_ticks: Few,
) {
  jobs = sketches.map(sketch => Job {
    name: "build",
    group: if sketch.is_ann { "ann" } else { "bo" },
    steps: sketch.steps.flat_map(((work, rest)) => [Step.run(work), :sleep(rest)]),
    core: sketch.core % 2,
    arrives: sketch.arrives,
    stop_ticks: sketch.stop_ticks / 3,
  })

  report = workload(jobs, Machine { cores: 2, slice_ticks: 2, flush_ticks }).run()
  var ran = List.filled(jobs.size, 0), forced = [0, 0], unused = 0
  for core in 0..2 {
    for tick in 0..report.ticks {
      for thread in (report.at(core, tick) else panic("a timeline has a gap")).threads {
        match thread {
          :runs(runner) => ran[Int(runner.task)] += 1
          :forced_idle(payer) => forced[Int(payer)] += 1
          :idle => unused += 1
        }
      }
    }
  }

  expect ran == sketches.map(sketch => sketch.steps.sum(step => step.0))
  expect ran == report.jobs.map(done => done.ran)
  expect report.jobs.all(done => done.finished_at is not none)
  expect report.groups.map(group => group.account.forced_idle()) == forced
  expect report.capacity.unused() == unused
}
