// A shorthand for tests, in which task 21 is "b1": task 1 of group b.
import coresched { Account, Activity, GroupId, Machine, Scheduler, Task, TaskId }

pub const a = GroupId(1)
pub const b = GroupId(2)
pub const c = GroupId(3)

pub fn task(name: Str, core: Int = 0) -> Task {
  group = Int(name[0] - 'a') + 1
  Task { id: TaskId(10 * group + Int(name[1] - '0')), group: GroupId(group), core }
}

pub fn start(machine: Machine, tasks: [Task]) -> Scheduler {
  var scheduler = Scheduler(machine)
  for group in [a, b, c] { scheduler.add_group(group) }
  for queued in tasks { scheduler.enqueue(queued) }
  scheduler
}

// Runs some ticks, and returns a line for each, such as "a1 !a | b1 --". That has two cores, a
// forced idle tick that's charged to a, and a plain idle one. A star marks a borrowed task.
pub fn play(edit scheduler: Scheduler, ticks: Size) -> List<Text> {
  var lines = List<Text>()
  for _ in 0..ticks {
    lines.push(scheduler.tick().map(core => core.threads.map(label).join(" ")).join(" | "))
  }

  lines
}

fn label(activity: Activity) -> Text {
  match activity {
    :runs(runner) => {
      star = if runner.is_borrowed { "*" } else { "" }
      "{letter(runner.group)}{Int(runner.task) % 10}{star}"
    }
    :forced_idle(payer) => "!{letter(payer)}"
    :idle => "--"
  }
}

fn letter(group: GroupId) -> Char { Char("abc"[Int(group) - 1]) }

pub fn account(scheduler: Scheduler, group: GroupId) -> Account {
  scheduler.account(group) else panic("the group wasn't added")
}
