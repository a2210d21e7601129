// Plays a script of jobs through a Scheduler, and reports the timelines, each group's share and the
// capacity that was lost to isolation.

pub module

import ./coresched { CoreTick, GroupId, Machine, Scheduler, Task, TaskId, Ticks, Weight }
import ./report { Capacity, GroupResult, JobResult, Report, Span, fraction }

pub data Group { name: Text, weight: Weight = 1 }

// `run` needs that many ticks on a thread, and `sleep` lets that many pass without one.
pub type Step = run(Ticks) | sleep(Ticks)

// A task with a script. `core`, `stop_ticks` and `is_pinned` are those of a Task. With no core,
// it's placed afresh each time that it arrives or wakes.
pub data Job {
  name: Text,
  group: Text,
  steps: List<Step>,
  arrives: Ticks = 0,
  core: Int? = none,
  stop_ticks: Ticks = 0,
  is_pinned: Bool = false,
}

pub data Workload { machine: Machine = Machine {}, groups: List<Group>, jobs: List<Job> }

// The last two cases hold the job's name, and then what it asked for.
pub type Mistake = duplicate_group(Text) | unknown_group(Text, Text) | unknown_core(Text, Int)

Mistake is Shown {
  fn text(self) -> LogLine {
    match self {
      :duplicate_group(name) => "two groups are named {name}"
      :unknown_group(job, group) => "job {job} is in group {group}, which isn't listed"
      :unknown_core(job, core) => "job {job} is on core {core}, which the machine doesn't have"
    }
  }
}

// Runs until every job has finished, or `until` ticks have passed.
pub fn Workload.run(self, until: Ticks = Int.max_value()) -> Report fails Mistake {
  var player = Player(self)
  while player.now < until and player.has_jobs() { player.play_tick(self, until) }
  player.into_report(self)
}

// Checks the script, and returns each job's task.
fn Workload.tasks(self) -> List<Task> {
  var ids = Map<Text, GroupId>(), tasks = List<Task>()
  for index, group in @groups {
    if ids.has(group.name) { fail Mistake.duplicate_group(group.name) }
    ids[group.name] = GroupId(index)
  }

  for index, job in @jobs {
    Job { name, core, stop_ticks, is_pinned, .. } = job
    group = ids.get(job.group) else fail Mistake.unknown_group(name, job.group)
    if core is some(named) and not 0 <= named < @machine.cores {
      fail Mistake.unknown_core(name, named)
    }

    tasks.push(Task { id: TaskId(index), group, core, stop_ticks, is_pinned })
  }

  tasks
}

type Progress {
  task: Task,
  next_step: Int = 0,
  work_left: Int = 0,
  is_queued: Bool = false,
  ran: Int = 0,
  finished_at: Int? = none,
}

// When a job arrives or wakes. A long sleep can end after the last tick that an Int can count.
type Alarm { due: i128, job: Int }

fn is_sooner(a: Alarm, b: Alarm) -> Bool { (a.due, a.job) < (b.due, b.job) }

type Player {
  scheduler: Scheduler,
  jobs: List<Progress>,
  timelines: List<List<Span>>,
  alarms: Heap<Alarm> = Heap(),
  queued: Size = 0,
  now: Int = 0,
}

fn Player.new(workload: Workload) -> Player {
  var player = Player {
    jobs: workload.tasks().map(task => Progress { task }),
    scheduler: Scheduler(workload.machine),
    timelines: List.filled(workload.machine.cores, List<Span>()),
  }

  for index, group in workload.groups {
    player.scheduler.add_group(GroupId(index), group.weight) catch _ { panic("ids are distinct") }
  }

  for index, job in workload.jobs {
    player.alarms.push(Alarm { due: job.arrives, job: index }, is_sooner)
  }

  player.ring_alarms(workload)
  player
}

fn Player.has_jobs(self) -> Bool { @queued > 0 or @alarms.peek() is not none }

// If nothing is queued, this one tick stands for all of those up to the next alarm.
fn Player.play_tick(edit self, workload: Workload, until: Ticks) {
  start = @now
  @now = if @queued == 0 and @alarms.peek() is some(alarm) {
    Int(min(alarm.due, i128(until)))
  } else {
    start + 1
  }

  for core, tick in @scheduler.tick() {
    record(edit @timelines[core], Span { start, ticks: @now - start, each_tick: tick })
  }

  for core in 0..@timelines.size {
    latest = @timelines[core].last() else panic("a tick was just recorded")
    for thread in copy latest.each_tick.threads {
      if thread is :runs(runner) { @work(workload, Int(runner.task)) }
    }
  }

  @ring_alarms(workload)
}

fn record(edit timeline: List<Span>, span: Span) {
  if edit timeline.last() is some(last) and last.each_tick == span.each_tick {
    last.ticks += span.ticks
  } else {
    timeline.push(span)
  }
}

fn Player.work(edit self, workload: Workload, index: Int) {
  edit job = @jobs[index]
  job.ran += 1
  job.work_left -= 1
  if job.work_left == 0 { @begin_step(workload, index) }
}

fn Player.ring_alarms(edit self, workload: Workload) {
  while @alarms.peek() is some(alarm) and alarm.due == @now {
    _ = @alarms.pop(is_sooner)
    @begin_step(workload, alarm.job)
  }
}

// Moves a job on to its next step that takes any time, or finishes it.
fn Player.begin_step(edit self, workload: Workload, index: Int) {
  while workload.jobs[index].steps.get(@jobs[index].next_step) is some(step) {
    @jobs[index].next_step += 1
    match step {
      :run(0) | :sleep(0) => continue
      :run(ticks) => @jobs[index].work_left = ticks
      :sleep(ticks) => @alarms.push(Alarm { due: i128(@now) + ticks, job: index }, is_sooner)
    }

    @set_queued(index, step is :run(_))
    return
  }

  @set_queued(index, false)
  @jobs[index].finished_at = @now
}

fn Player.set_queued(edit self, index: Int, is_queued: Bool) {
  edit job = @jobs[index]
  if job.is_queued == is_queued { return }
  job.is_queued = is_queued
  if is_queued {
    @scheduler.enqueue(job.task) catch _ { panic("the script was checked") }
    @queued += 1
  } else {
    @scheduler.dequeue(job.task.id) catch _ { panic("the job was queued") }
    @queued -= 1
  }
}

fn Player.into_report(take self, workload: Workload) -> Report {
  accounts = List.filled_by(workload.groups.size, index => {
    @scheduler.account(GroupId(index)) else panic("every group was added")
  })

  capacity = Capacity {
    total: i128(@now) * workload.machine.cores * 2,
    ran: accounts.sum(account => account.ran),
    forced_idle: accounts.sum(account => account.forced_idle()),
  }

  var groups = List<GroupResult>(), jobs = List<JobResult>()
  for index, account in accounts {
    share = fraction(account.charged(), capacity.ran + capacity.forced_idle)
    groups.push(GroupResult { name: workload.groups[index].name, account, share })
  }

  for index, job in @jobs {
    jobs.push(JobResult {
      name: workload.jobs[index].name,
      ran: job.ran,
      finished_at: job.finished_at,
    })
  }

  Report { ticks: @now, timelines: take @timelines, groups, jobs, capacity }
}
