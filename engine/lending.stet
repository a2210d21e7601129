// The tasks of one group that any core may borrow, in the order that they were enqueued.

import ./ledger { GroupId }
import ./lines { Line, LineName, Links }
import ./roster { TaskSlot }

pub type Lendable { line: Line, cursor: TaskSlot? = none, cursor_tick: Int? = none }

pub fn Lendable.new(group: GroupId) -> Lendable {
  Lendable { line: Line(proof_only(LineName { group })) }
}

pub fn Lendable.add(edit self, edit links: Links, slot: TaskSlot) { links.push(edit @line, slot) }

pub fn Lendable.remove(edit self, edit links: Links, slot: TaskSlot) {
  links.remove(edit @line, slot)
}

// Offers each task at most once in a tick. So no two cores borrow the same one, and all of a tick's
// searches together pass over each running task only once, however many tasks are queued.
pub fn Lendable.next_candidate(edit self, links: Links, tick: Int) -> TaskSlot? {
  if @cursor_tick != tick {
    @cursor_tick = tick
    @cursor = @line.first
  }

  candidate = try @cursor
  @cursor = links.after(candidate)
  candidate
}
