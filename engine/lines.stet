// First-come, first-served lines that a member can leave from any place in O(1). They're doubly
// linked lists that share one table of links, so a line needs no memory of its own.

pub type Line { pub readonly first: u32?, last: u32? }

pub fn Line.new() -> Line { Line { first: none, last: none } }

type Link { previous: u32? = none, next: u32? = none }

// Members are small numbers, such as the slots of a Pool. Each is in at most one of a table's
// lines.
pub type Links { links: List<Link> }

pub fn Links.new() -> Links { Links { links: [] } }

pub fn Links.after(self, member: u32) -> u32? { @links[member].next }

pub fn Links.push(edit self, edit line: Line, member: u32) {
  @links.grow_to(Int(member) + 1, Link {})
  @links[member] = Link { previous: line.last }
  if line.last is some(last) { @links[last].next = member } else { line.first = member }
  line.last = member
}

pub fn Links.pop(edit self, edit line: Line) -> u32? {
  first = try line.first
  @remove(edit line, first)
  first
}

// The member has to be in this line.
pub fn Links.remove(edit self, edit line: Line, member: u32) {
  Link { previous, next } = @links[member]
  if previous is some(ahead) { @links[ahead].next = next } else { line.first = next }
  if next is some(behind) { @links[behind].previous = previous } else { line.last = previous }
}
