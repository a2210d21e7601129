// A shorthand for tests, in which task 21 is "b1": task 1 of group b.
import coresched {
  Account, Activity, CoreTick, GroupId, Machine, Phase, Runner, Scheduler, Task, TaskId, Weight,
}
import ./scripts { Call, make_calls }

pub const a = GroupId(1)
pub const b = GroupId(2)
pub const c = GroupId(3)
pub const d = GroupId(4)

pub fn task(name: Str, core: Int = 0) -> Task {
  group = Int(name[0] - 'a') + 1
  Task { id: TaskId(10 * group + Int(name[1] - '0')), group: GroupId(group), core }
}

pub fn id(name: Str) -> TaskId { task(name).id }

// A task that names no core.
pub fn loose(name: Str) -> Task { Task { ..task(name), core: none } }

pub fn slow(name: Str, stop_ticks: Size, core: Int? = 0) -> Task {
  Task { ..task(name), stop_ticks, core }
}

pub fn dequeue(edit scheduler: Scheduler, names: [Str]) {
  for name in names { scheduler.dequeue(id(name)) }
}

pub fn cores_of(scheduler: Scheduler, names: [Str]) -> List<Int?> {
  names.map(name => scheduler.core_of(id(name)))
}

pub fn start(machine: Machine, tasks: [Task]) -> Scheduler {
  weighted(machine, [1, 1, 1, 1], tasks)
}

// Adds a group for each weight, beginning with a.
pub fn weighted(machine: Machine, weights: [Weight], tasks: [Task]) -> Scheduler {
  var scheduler = Scheduler(machine)
  for index, weight in weights { scheduler.add_group(GroupId(index + 1), weight) }
  for queued in tasks { scheduler.enqueue(queued) }
  scheduler
}

// Tests with more groups than letters number them, and give each one task of the same number.
pub fn numbered(number: Int, stop_ticks: Size = 0) -> Task {
  Task { id: TaskId(number), group: GroupId(number), stop_ticks }
}

// Adds a numbered group and its task.
pub fn join(edit scheduler: Scheduler, number: Int, weight: Int = 1, stop_ticks: Size = 0) {
  scheduler.add_group(GroupId(number), u32(weight))
  scheduler.enqueue(numbered(number, stop_ticks))
}

pub fn leave(edit scheduler: Scheduler, number: Int) {
  scheduler.dequeue(TaskId(number))
  _ = scheduler.remove_group(GroupId(number))
}

// Replaces a numbered group's task between two ticks, so that the group never leaves the core.
pub fn follow(edit scheduler: Scheduler, number: Int, stop_ticks: Size = 0) {
  scheduler.dequeue(TaskId(number))
  scheduler.enqueue(numbered(number, stop_ticks))
}

// One core, on which a's first turn has just ended after overstaying, while b's task waited.
pub fn overstayed(stop_ticks: Size) -> Scheduler {
  var scheduler = start(Machine {}, [slow("a1", stop_ticks), task("b1")])
  expect streaks(edit scheduler, 1 + stop_ticks) == [(a, 1 + stop_ticks)]
  scheduler
}

// Runs a tick, and returns the group that held the first core.
pub fn hold(edit scheduler: Scheduler) -> GroupId {
  scheduler.tick()[0].holder else panic("the core is vacant")
}

// Runs some ticks, and returns each group that held the first core, and for how many in a row.
pub fn streaks(edit scheduler: Scheduler, ticks: Size) -> List<(GroupId, Int)> {
  var found = List<(GroupId, Int)>()
  for _ in 0..ticks {
    holder = hold(edit scheduler)
    if edit found.last() is some(last) and last.0 == holder {
      last.1 += 1
    } else {
      found.push((holder, 1))
    }
  }

  found
}

// Runs some ticks, and returns a line for each, such as "a1 !a | b1 --". That has two cores, a
// forced idle tick that's charged to a, and a plain idle one. A star marks a borrowed task.
pub fn play(edit scheduler: Scheduler, ticks: Size) -> List<Text> {
  var lines = List<Text>()
  for _ in 0..ticks {
    lines.push(scheduler.tick().map(core => core.threads.map(label).join(" ")).join(" | "))
  }

  lines
}

// Runs some ticks, and returns the first core's tasks in each, such as "(a1) a2" if a1 is stopping.
pub fn play_stops(edit scheduler: Scheduler, ticks: Size) -> List<Text> {
  List.filled_by(ticks, _ => {
    scheduler.tick()[0].threads
      .filter_map(thread => {
        if (try thread.runner()).is_stopping { "({label(thread)})" } else { label(thread) }
      })
      .join(" ")
  })
}

fn label(activity: Activity) -> Text {
  match activity {
    :runs(runner) => {
      star = if runner.is_borrowed { "*" } else { "" }
      "{letter(runner.group)}{Int(runner.task) % 10}{star}"
    }
    :forced_idle(payer) => "!{letter(payer)}"
    :idle => "--"
  }
}

fn letter(group: GroupId) -> Char { Char("abcdefghijklmnopqrstuvwxyz"[Int(group) - 1]) }

pub fn account(scheduler: Scheduler, group: GroupId) -> Account {
  scheduler.account(group) else panic("the group wasn't added")
}

// Makes a call that has to be refused, and returns the message.
pub fn refusal(edit scheduler: Scheduler, call: Call) -> Text {
  make_calls(edit scheduler, [call]) catch reason { return "{reason}" }
  panic("the call wasn't refused")
}

pub fn runners(core: CoreTick) -> List<Runner> {
  core.threads.filter_map(thread => thread.runner())
}

pub fn are_teammates(one: Task, other: Task) -> Bool {
  one.group == other.group and one.core == other.core
}

// Who holds the core, and which of its own tasks run, apart from any twins, whose ids are negative.
pub fn turn_of(core: CoreTick) -> (Phase, GroupId?, Set<TaskId>) {
  own = runners(core).filter(runner => not runner.is_borrowed and Int(runner.task) >= 0)
  (core.phase, core.holder, Set.of(own.map(runner => runner.task)))
}
