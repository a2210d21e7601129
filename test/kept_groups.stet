// Runs millions of builds for 20,000 groups on 128 cores, and compares the memory that it takes to
// keep the groups with what it takes to remove each and add it again after its build.
import coresched { GroupId, Machine, Scheduler, Task, TaskId }
import unix

const cores = 128
const groups = 20_000
const builds = 3_000_000
const queued = 200

type Fault { what: Text }

Fault is Shown {
  fn text(self) -> Text { @what }
}

fn with_groups() -> Scheduler {
  var scheduler = Scheduler(Machine { cores })
  for group in 0..groups { scheduler.add_group(GroupId(group)) }
  scheduler
}

// The groups take turns, and each goes to the next core each time.
fn run_builds(are_kept: Bool) {
  var scheduler = with_groups()
  for build in 0..builds {
    (round, group) = (build / groups, build % groups)
    core = (round + group) % cores
    scheduler.enqueue(Task { id: TaskId(build), group: GroupId(group), core })
    if build % 20 == 19 { _ = scheduler.tick() }
    if build < queued { continue }
    scheduler.dequeue(TaskId(build - queued))
    if not are_kept {
      done = GroupId((build - queued) % groups)
      _ = scheduler.remove_group(done)
      scheduler.add_group(done)
    }
  }
}

// Each group in turn has a task on every core at once.
fn run_wide_builds() {
  var scheduler = with_groups()
  for group in 0..groups {
    for core in 0..cores {
      scheduler.enqueue(Task { id: TaskId(core), group: GroupId(group), core })
    }

    _ = scheduler.tick()
    for core in 0..cores { scheduler.dequeue(TaskId(core)) }
  }
}

fn peak_bytes() -> Int {
  :ok(_, _, bytes) = Process.resource_usage() else fail Fault { what: "memory can't be measured" }
  bytes
}

// The peak never falls, so the run that the others are held to comes first.
fn main() {
  run_builds(are_kept: false)
  removed = peak_bytes()
  run_builds(are_kept: true)
  check("kept groups", removed)
  run_wide_builds()
  check("kept groups with wide builds", removed)
}

fn check(run: Str, removed: Int) {
  what = "{run} took {peak_bytes() / 1_000_000} MB, and removed ones {removed / 1_000_000} MB"
  if peak_bytes() > 2 * removed { fail Fault { what } }
  Console.print(what)
}
