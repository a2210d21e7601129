// The tasks that are ready to run, and the links that line them up by trust group.

import ./contenders { TeamSlot }
import ./ledger { GroupId, TaskId }
import ./lines { Links }
import ./pool { Pool }

pub type Ticks = Int where it >= 0

// A task as the caller describes it.
pub data Task {
  id: TaskId,
  group: GroupId,
  core: Int = 0,          // Cores are numbered from 0.
  stop_ticks: Ticks = 0,  // How long it keeps its thread after it's asked to stop.
}

pub type TaskSlot = u32

pub data Queued { task: Task, team: TeamSlot }

pub data Roster {
  tasks: Pool<Queued> = Pool(),
  waiting: Links = Links(),  // For the lines in which a group's tasks wait on one core.
}
