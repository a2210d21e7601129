// The tasks that the scheduler may move, in the order that they were enqueued, both across the
// machine and within each group. Named and pinned tasks aren't here, so they never slow a search.

import ./ledger { GroupId }
import ./lines { Line, LineName, Links }
import ./roster { TaskSlot }

pub type Movers {
  line: Line = Line(proof_only(LineName {})),
  links: Links = Links(),
  group_lines: Map<GroupId, Line> = Map(),  // Only for the groups that have a task here.
  group_links: Links = Links(),
}
  claim @links.is_valid() and @links.agrees_with(@line) and @line.name == LineName {}
  claim @group_links.is_valid()
  claim every group: GroupId {
    if @group_lines.get(group) is some(line) {
      line.name == LineName { group } and @group_links.agrees_with(line)
    }
  }
  // A task is in both of its lines, or in none.
  claim every slot: TaskSlot {
    if @group(slot) is some(group) {
      @links.is_in(LineName {}, slot)
        and @group_links.is_in(LineName { group }, slot)
        and @group_lines.has(group)
    } else {
      @links.place(slot) is none and @group_links.place(slot) is none
    }
  }

// A task's group, or none if it isn't here.
pub spec fn Movers.group(self, slot: TaskSlot) -> GroupId? {
  (try @group_links.place(slot)).line.group
}

// Whether a search that's at `next` has yet to pass a task.
pub spec fn Movers.is_yet_to_come(self, slot: TaskSlot, next: TaskSlot?) -> Bool {
  next is some(at) and (at == slot or @links.is_ahead(at, slot))
}

pub spec fn Movers.is_later_friend(self, slot: TaskSlot, early: TaskSlot) -> Bool {
  @group_links.is_ahead(early, slot)
}

pub fn Movers.new() -> Movers {
  claim every slot: TaskSlot { result.group(slot) is none }

  Movers {}
}

pub fn Movers.add(edit self, slot: TaskSlot, group: GroupId) {
  proved require @group(slot) is none
  claim @group(slot) == group
  claim every other: TaskSlot { other == slot or @group(other) == (old self).group(other) }

  @links.push(edit @line, slot)
  edit line = @group_lines.get_or_insert(group, Line(proof_only(LineName { group })))
  @group_links.push(edit line, slot)
}

pub fn Movers.remove(edit self, slot: TaskSlot, group: GroupId) {
  proved require @group(slot) == group
  claim @group(slot) is none
  claim every other: TaskSlot { other == slot or @group(other) == (old self).group(other) }

  @links.remove(edit @line, slot)
  @group_links.remove(edit @group_lines[group], slot)
  if @group_lines[group].first is none { _ = @group_lines.swap_remove(group) }
}

pub fn Movers.first(self) -> TaskSlot? {
  claim if result is some(first) { @group(first) is not none }
  claim every slot: TaskSlot { @group(slot) is none or @is_yet_to_come(slot, result) }

  @line.first
}

pub fn Movers.after(self, slot: TaskSlot) -> TaskSlot? {
  proved require @group(slot) is not none
  claim if result is some(next) { @group(next) is not none }
  claim every other: TaskSlot {
    if other != slot and @is_yet_to_come(other, slot) { @is_yet_to_come(other, result) }
  }

  @links.after(slot)
}

// The next in the same group.
pub fn Movers.friend_after(self, slot: TaskSlot) -> TaskSlot? {
  proved require @group(slot) is not none
  claim if result is some(next) { @is_later_friend(next, slot) }

  @group_links.after(slot)
}
