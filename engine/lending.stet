// The tasks of one group that any core may borrow, in the order that they were enqueued.
// borrowing.stet searches them.

import ./ledger { GroupId }
import ./lines { Line, LineName, Links }
import ./roster { TaskSlot }

pub type Lendable { line: Line, cursor: TaskSlot? = none, cursor_tick: Int? = none }

pub spec fn Lendable.group(self) -> GroupId? { @line.name.group }

// Whether this is the line of `group`, and any search that it has begun in the tick `now` is inside
// it.
pub spec fn Lendable.is_valid(self, links: Links, group: GroupId?, now: Int) -> Bool {
  @line.name == LineName { group }
    and links.agrees_with(@line)
    and (@is_unsearched(now)
      or (@cursor_tick == now and (if @cursor is some(slot) { links.is_in(@line.name, slot) })))
}

pub spec fn Lendable.is_unsearched(self, now: Int) -> Bool {
  if @cursor_tick is some(latest) { latest < now }
}

// Whether a search in the tick `now` has got past a task.
pub spec fn Lendable.has_offered(self, slot: TaskSlot, links: Links, now: Int) -> Bool {
  @cursor_tick == now and if @cursor is some(next) { links.is_ahead(slot, next) }
}

// Whether, since `before`, it has offered this task for the first time in the tick `now`.
pub spec fn Lendable.newly_offered(
  self,
  slot: TaskSlot,
  before: Lendable,
  links: Links,
  now: Int,
) -> Bool {
  links.is_in(@line.name, slot)
    and @has_offered(slot, links, now)
    and not before.has_offered(slot, links, now)
}

pub spec fn Lendable.keeps_offers_of(self, before: Lendable, links: Links, now: Int) -> Bool {
  every slot: TaskSlot {
    if before.has_offered(slot, links, now) { @has_offered(slot, links, now) }
  }
}

pub fn Lendable.new(group: GroupId) -> Lendable {
  Lendable { line: Line(proof_only(LineName { group })) }
}

pub fn Lendable.add(edit self, edit links: Links, slot: TaskSlot) {
  proved require links.is_valid(), links.agrees_with(@line), links.place(slot) is none

  links.push(edit @line, slot)
}

pub fn Lendable.remove(edit self, edit links: Links, slot: TaskSlot) {
  proved require links.is_valid(), links.agrees_with(@line), links.is_in(@line.name, slot)

  links.remove(edit @line, slot)
}

// Offers each task at most once in a tick. So no two cores borrow the same one, and all of a tick's
// searches together pass over each running task only once, however many tasks are queued.
pub fn Lendable.next_candidate(edit self, links: Links, now: Int) -> TaskSlot? {
  spec group = (old self).group()

  proved require links.is_valid(), @is_valid(links, group, now)
  claim @is_valid(links, group, now)
  claim @keeps_offers_of(old self, links, now)
  claim if result is some(slot) { @newly_offered(slot, old self, links, now) }

  if @cursor_tick != now {
    @cursor_tick = now
    @cursor = @line.first
  }

  candidate = try @cursor
  @cursor = links.after(candidate)
  candidate
}
