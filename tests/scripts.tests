// Random sequences of legal calls, over so few ids that they often collide.
import coresched { GroupId, Machine, Scheduler, Task, TaskId, Weight }
import random { Rng }

pub const group_count = 4

pub type Call =
  | add_group(GroupId, Weight)
  | remove_group(GroupId)
  | enqueue(Task)
  | dequeue(TaskId)
  | hand_over(TaskId, GroupId)

// The calls that come before one tick, and the tasks that they leave queued. Each task is in the
// group that it was last handed to, even if that handover is waiting.
pub data Round { calls: List<Call>, queued: List<Task> }

pub data Script { machine: Machine, rounds: List<Round> }

// Which tasks name their cores.
pub type Naming = always | sometimes

pub fn random_script(seed: u32, naming: Naming = :always, hands_over: Bool = false) -> Script {
  var rng = random.new(seed), queued = List<Task>(), rounds = List<Round>()
  machine = Machine {
    cores: 1 + rng.below(4),
    slice_ticks: 1 + rng.below(4),
    flush_ticks: rng.below(3),
  }

  task_ids = 2 + rng.below(8 * machine.cores)
  pace = 1 + rng.below(5)
  unnamed_in_4 = if naming is :always { 0 } else { 1 + rng.below(4) }

  var calls = List<Call>(), groups = Set<GroupId>()

  // Slow tasks as they were before a handover. Their old groups may still be busy.
  var former = List<Task>()
  for group in 0..group_count {
    calls.push(toggle_group(edit rng, edit groups, GroupId(group)))
  }

  for tick in 0..150 {
    changes = if tick == 0 { task_ids } else if tick % pace == 0 { rng.below(4) } else { 0 }
    for _ in 0..changes {
      var task = Task {
        id: TaskId(rng.below(task_ids)),
        group: GroupId(rng.below(group_count)),
        core: rng.below(machine.cores),
        stop_ticks: if rng.below(4) == 0 { 1 + rng.below(5) } else { 0 },
        is_pinned: rng.below(6) == 0,
      }

      if unnamed_in_4 > 0 and rng.below(4) < unnamed_in_4 { task.core = none }
      if hands_over
          and edit queued.first_where(other => other.id == task.id) is some(handed)
          and rng.below(2) == 0 {
        if not groups.has(task.group) {
          calls.push(toggle_group(edit rng, edit groups, task.group))
        }

        calls.push(:hand_over(task.id, task.group))
        if handed.stop_ticks > 0 { former.push(handed) }
        handed.group = task.group
        continue
      }

      former.retain(other => other.id != task.id)
      calls.append(toggle_task(edit rng, edit queued, edit groups, former, task))
    }

    rounds.push(Round { calls: replace(edit calls, []), queued })
  }

  Script { machine, rounds }
}

// Adds a group, or removes the one that has its id.
fn toggle_group(edit rng: Rng, edit groups: Set<GroupId>, id: GroupId) -> Call {
  if groups.has(id) {
    _ = groups.swap_remove(id)
    return :remove_group(id)
  }

  groups.add(id)
  :add_group(id, u32([1, 1, 1, 2, 3, 17][rng.below(6)]))
}

// Enqueues the task, or dequeues the one that has its id.
fn toggle_task(
  edit rng: Rng,
  edit queued: List<Task>,
  edit groups: Set<GroupId>,
  former: [Task],
  task: Task,
) -> List<Call> {
  at = queued.find_where(other => other.id == task.id) else {
    queued.push(task)
    if groups.has(task.group) { return [:enqueue(task)] }
    return [toggle_group(edit rng, edit groups, task.group), :enqueue(task)]
  }

  // A group with no tasks may be removed, and added again at once or later.
  var calls: List<Call> = [:dequeue(task.id)]
  for group in [queued.remove(at).group, task.group] {
    if (queued + former).any(other => other.group == group) { continue }
    for _ in 0..rng.below(4) { calls.push(toggle_group(edit rng, edit groups, group)) }
  }

  calls
}

pub fn make_calls(edit scheduler: Scheduler, calls: [Call]) {
  for call in calls {
    match call {
      :add_group(id, weight) => scheduler.add_group(id, weight)
      :remove_group(id) => _ = scheduler.remove_group(id)
      :enqueue(task) => scheduler.enqueue(task)
      :dequeue(id) => scheduler.dequeue(id)
      :hand_over(id, group) => scheduler.hand_over(id, group)
    }
  }
}
