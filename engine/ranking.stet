// The first index: those who want a core, in the order that they deserve it. It's a heap that
// knows where each member is, so that any of them can be moved or removed in O(log n).

// A wide heap has few levels, and a node's children are adjacent, so it misses the cache less.
const fan_out = 4

// The lowest pass comes first, and the lowest seniority breaks a tie.
pub data Rank { pass: i128, seniority: Int }

type Entry { rank: Rank, member: u32 }

// Members are small numbers, such as the slots of a Pool, since they index `positions`.
pub type Ranking { heap: List<Entry>, positions: List<Size> }

pub fn Ranking.new() -> Ranking { Ranking { heap: [], positions: [] } }

pub fn Ranking.first(self) -> u32? { @heap.first()?.member }

pub fn Ranking.has(self, member: u32) -> Bool {
  @positions.get(member) is some(at) and @heap.get(at)?.member == member
}

pub fn Ranking.add(edit self, member: u32, rank: Rank) {
  require not @has(member)

  entry = Entry { rank, member }
  @positions.grow_to(Int(member) + 1, 0)
  @heap.push(entry)
  @settle(@heap.size - 1, entry)
}

pub fn Ranking.update(edit self, member: u32, rank: Rank) {
  require @has(member)

  @settle(@positions[member], Entry { rank, member })
}

pub fn Ranking.remove(edit self, member: u32) {
  require @has(member)

  last = @heap.pop() else panic("a ranking with a member isn't empty")
  if last.member != member { @settle(@positions[member], last) }
}

// Replaces what's at `start` with `entry`, and moves that up or down to where it belongs.
fn Ranking.settle(edit self, start: Size, entry: Entry) {
  var at = start
  while at > 0 and entry.is_before(@heap[(at - 1) / fan_out]) {
    parent = (at - 1) / fan_out
    @place(at, @heap[parent])
    at = parent
  }

  while fan_out * at + 1 < @heap.size {
    eldest = fan_out * at + 1
    var child = eldest
    for sibling in eldest + 1..min(eldest + fan_out, @heap.size) {
      if @heap[sibling].is_before(@heap[child]) { child = sibling }
    }

    if not @heap[child].is_before(entry) { break }
    @place(at, @heap[child])
    at = child
  }

  @place(at, entry)
}

fn Ranking.place(edit self, at: Size, entry: Entry) {
  @heap[at] = entry
  @positions[entry.member] = at
}

fn Entry.is_before(self, other: Entry) -> Bool {
  (@rank.pass, @rank.seniority) < (other.rank.pass, other.rank.seniority)
}
