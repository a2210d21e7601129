// The tasks that are ready to run, and the links that line them up by trust group.

import ./contenders { GroupSlot, TeamSlot }
import ./ledger { GroupId, TaskId }
import ./lines { Links }
import ./pool { Pool }

pub type Ticks = Int where it >= 0

// A task as the caller describes it.
pub data Task {
  id: TaskId,
  group: GroupId,
  core: Int = 0,            // Cores are numbered from 0.
  stop_ticks: Ticks = 0,    // How long it keeps its thread after it's asked to stop.
  is_pinned: Bool = false,  // Whether to keep other cores from borrowing it.
}

// A task that's slow to stop isn't lent, since it couldn't be back in time for its turn at home.
pub fn Task.is_lendable(self) -> Bool { not @is_pinned and @stop_ticks == 0 }

pub type TaskSlot = u32

pub data Queued { task: Task, group: GroupSlot, team: TeamSlot }

pub data Roster {
  tasks: Pool<Queued> = Pool(),
  waiting: Links = Links(),  // For the lines in which a group's tasks wait on one core.
}
