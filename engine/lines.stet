// First-come, first-served lines that a member can leave from any place in O(1). They're doubly
// linked lists that share one table of links, so a line needs no memory of its own.
//
// For the proofs, each line has a name, and each member takes a numbered ticket as it joins.

import ./ledger { GroupId }

// A line has tasks of one group or of any, from one core or from any.
pub data LineName { group: GroupId? = none, core: Int? = none }

// Where a member stands. A later arrival has a higher ticket.
pub spec data Place { line: LineName, ticket: Int }

pub type Line { pub readonly first: u32?, last: u32?, pub readonly name: ProofOnly<LineName> }

pub fn Line.new(name: ProofOnly<LineName>) -> Line { Line { first: none, last: none, name } }

type Link { previous: u32? = none, next: u32? = none, place: ProofOnly<Place?> = proof_only(none) }

spec data Dispenser { next_ticket: Int }

// Members are small numbers, such as the slots of a Pool. Each is in at most one of a table's
// lines.
pub type Links { links: List<Link>, dispenser: ProofOnly<Dispenser> }

pub spec fn Links.place(self, member: u32) -> Place? {
  if member < @links.size { @links[member].place } else { none }
}

pub spec fn Links.next_ticket(self) -> Int { @dispenser.next_ticket }

pub spec fn Links.is_in(self, name: LineName, member: u32) -> Bool {
  @place(member) is some(place) and place.line == name
}

// Whether two members are in the same line, and `early` joined it first.
pub spec fn Links.is_ahead(self, early: u32, late: u32) -> Bool {
  @place(early) is some(a) and @place(late) is some(b) and a.line == b.line and a.ticket < b.ticket
}

pub spec fn Links.has_at_most_one_ahead(self, member: u32) -> Bool {
  every a: u32 {
    every b: u32 {
      if @is_ahead(a, member) and @is_ahead(b, member) { a == b }
    }
  }
}

// Whether a line's ends are the earliest and the latest of the members that bear its name.
pub spec fn Links.agrees_with(self, line: Line) -> Bool {
  (if line.first is some(first) { @is_in(line.name, first) })
    and (if line.last is some(last) { @is_in(line.name, last) })
    and every member: u32 {
      if @is_in(line.name, member) {
        (line.first is some(first) and (first == member or @is_ahead(first, member)))
          and (line.last is some(last) and (last == member or @is_ahead(member, last)))
      }
    }
}

// Whether those who were in line in `before` have kept their places or left, and the others have
// joined at the back.
pub spec fn Links.keeps_places_of(self, before: Links) -> Bool {
  @next_ticket() >= before.next_ticket() and every member: u32 {
    if @place(member) is some(place) {
      if before.place(member) is some(was) {
        place == was
      } else {
        place.ticket >= before.next_ticket()
      }
    }
  }
}

// Whether each member is linked to those that joined its line just before and after it.
pub spec fn Links.is_valid(self) -> Bool {
  opaque

  claim if result {
    every member: u32 {
      if @place(member) is some(place) { place.ticket < @next_ticket() }
    }
  }

  (every member: u32 {
    if @place(member) is some(place) {
      place.ticket < @next_ticket()
        and (if @links[member].next is some(next) { @is_ahead(member, next) })
        and (if @links[member].previous is some(previous) { @is_ahead(previous, member) })
    }
  })
    and every early: u32 {
      every late: u32 {
        if @is_ahead(early, late) {
          (@links[early].next is some(next) and (next == late or @is_ahead(next, late)))
            and (@links[late].previous is some(previous)
              and (previous == early or @is_ahead(early, previous)))
        }
      }
    }
}

pub fn Links.new() -> Links {
  claim result.is_valid()
  claim every member: u32 { result.place(member) is none }

  Links { links: [], dispenser: proof_only(Dispenser { next_ticket: 0 }) }
}

pub fn Links.after(self, member: u32) -> u32? {
  claim if @is_valid() and @place(member) is not none and result is some(next) {
    @is_ahead(member, next)
  }

  // It skips nobody.
  claim every later: u32 {
    if @is_valid() and @is_ahead(member, later) {
      result is some(next) and (next == later or @is_ahead(next, later))
    }
  }

  @links[member].next
}

pub fn Links.is_among_first_two(self, line: Line, member: u32) -> Bool {
  proved require @is_valid(), @agrees_with(line)
  claim result == (@is_in(line.name, member) and @has_at_most_one_ahead(member))

  line.first is some(first) and (first == member or @after(first) == member)
}

pub fn Links.push(edit self, edit line: Line, member: u32) {
  proved require @is_valid(), @agrees_with(line), @place(member) is none
  claim @is_valid() and @agrees_with(line) and line.name == old line.name
  claim @place(member) == Place { line: line.name, ticket: (old self).next_ticket() }
  claim @next_ticket() == (old self).next_ticket() + 1
  claim every other: u32 { other == member or @place(other) == (old self).place(other) }

  @links.grow_to(Int(member) + 1, Link {})
  @links[member] = Link {
    previous: line.last,
    place: proof_only(some(Place { line: line.name, ticket: @dispenser.next_ticket })),
  }

  @dispenser = proof_only(Dispenser { next_ticket: @dispenser.next_ticket + 1 })
  if line.last is some(last) { @links[last].next = member } else { line.first = member }
  line.last = member
}

pub fn Links.pop(edit self, edit line: Line) -> u32? {
  proved require @is_valid(), @agrees_with(line)

  first = try line.first
  @remove(edit line, first)
  first
}

pub fn Links.remove(edit self, edit line: Line, member: u32) {
  proved require @is_valid(), @agrees_with(line), @is_in(line.name, member)
  claim @is_valid() and @agrees_with(line) and line.name == old line.name
  claim @place(member) is none and @next_ticket() == (old self).next_ticket()
  claim every other: u32 { other == member or @place(other) == (old self).place(other) }

  Link { previous, next, .. } = @links[member]
  if previous is some(ahead) { @links[ahead].next = next } else { line.first = next }
  if next is some(behind) { @links[behind].previous = previous } else { line.last = previous }
  @links[member].place = proof_only(none)
}
