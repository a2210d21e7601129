// The tasks that the scheduler may move, in the order that they were enqueued, both across the
// machine and within each group. Named and pinned tasks aren't here, so they never slow a search.

import ./ledger { GroupId }
import ./lines { Line, LineName, Links }
import ./roster { TaskSlot }

pub type Movers {
  line: Line = Line(proof_only(LineName {})),
  links: Links = Links(),
  group_lines: Map<GroupId, Line> = Map(),  // Only for the groups that have a task here.
  group_links: Links = Links(),
}

pub fn Movers.new() -> Movers { Movers {} }

pub fn Movers.add(edit self, slot: TaskSlot, group: GroupId) {
  @links.push(edit @line, slot)
  edit line = @group_lines.get_or_insert(group, Line(proof_only(LineName { group })))
  @group_links.push(edit line, slot)
}

pub fn Movers.remove(edit self, slot: TaskSlot, group: GroupId) {
  @links.remove(edit @line, slot)
  @group_links.remove(edit @group_lines[group], slot)
  if @group_lines[group].first is none { _ = @group_lines.swap_remove(group) }
}

pub fn Movers.first(self) -> TaskSlot? { @line.first }

pub fn Movers.after(self, slot: TaskSlot) -> TaskSlot? { @links.after(slot) }

// The next in the same group.
pub fn Movers.friend_after(self, slot: TaskSlot) -> TaskSlot? { @group_links.after(slot) }
