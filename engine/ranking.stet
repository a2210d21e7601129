// The first index: those who want a core, in the order that they deserve it. It's a heap that
// knows where each member is, so that any of them can be moved or removed in O(log n).

// A wide heap has few levels, and a node's children are adjacent, so it misses the cache less.
const fan_out = 4

// The lowest pass comes first, and the lowest seniority breaks a tie.
pub data Rank { pass: i128, seniority: Int }

pub spec fn Rank.is_ahead_of(self, other: Rank) -> Bool {
  @pass < other.pass or (@pass == other.pass and @seniority < other.seniority)
}

type Entry { rank: Rank, member: u32 }

// Members are small numbers, such as the slots of a Pool, since they index `positions`.
pub type Ranking { heap: List<Entry>, positions: List<Size> }

// The rank that a member was last given, or none if it isn't in the ranking.
pub spec fn Ranking.rank_of(self, member: u32) -> Rank? { @rank_outside(@heap.size, member) }

pub spec fn Ranking.is_valid(self) -> Bool {
  opaque

  (every at in 0..@heap.size { @positions.get(@heap[at].member) == at })
    and every at in 1..@heap.size { not @heap[at].rank.is_ahead_of(@heap[parent_of(at)].rank) }
}

pub fn Ranking.new() -> Ranking {
  claim result.is_valid()
  claim every member: u32 { result.rank_of(member) is none }

  Ranking { heap: [], positions: [] }
}

pub fn Ranking.first(self) -> u32? {
  proved require @is_valid()
  claim if result is some(first) { @rank_of(first) is not none }

  // If there's any member, there's a first, and nobody is ahead of it.
  claim every member: u32 {
    if @rank_of(member) is some(rank) {
      result is some(first) and @rank_of(first) is some(best) and not rank.is_ahead_of(best)
    }
  }

  prove every at in 0..@heap.size { not @heap[at].rank.is_ahead_of(@heap[0].rank) }

  @heap.first()?.member
}

pub fn Ranking.has(self, member: u32) -> Bool {
  claim result == (@rank_of(member) is not none)

  @positions.get(member) is some(at) and @heap.get(at)?.member == member
}

pub fn Ranking.add(edit self, member: u32, rank: Rank) {
  require not @has(member)
  proved require @is_valid()
  claim @is_valid() and @rank_of(member) == rank
  claim every other: u32 {
    other == member or @rank_of(other) == (old self).rank_of(other)
  }

  entry = Entry { rank, member }
  @positions.grow_to(Int(member) + 1, 0)
  @heap.push(entry)
  @settle(@heap.size - 1, entry)
}

pub fn Ranking.update(edit self, member: u32, rank: Rank) {
  require @has(member)
  proved require @is_valid()
  claim @is_valid() and @rank_of(member) == rank
  claim every other: u32 {
    other == member or @rank_of(other) == (old self).rank_of(other)
  }

  @settle(@positions[member], Entry { rank, member })
}

pub fn Ranking.remove(edit self, member: u32) {
  require @has(member)
  proved require @is_valid()
  claim @is_valid() and @rank_of(member) is none
  claim every other: u32 {
    other == member or @rank_of(other) == (old self).rank_of(other)
  }

  last = @heap.pop() else panic("a ranking with a member isn't empty")
  if last.member != member { @settle(@positions[member], last) }
}

// Replaces what's at `start` with `entry`, and moves that up or down to where it belongs.
fn Ranking.settle(edit self, start: Size, entry: Entry) {
  proved require @has_hole(start, entry.member)
  claim @is_valid() and @rank_of(entry.member) == entry.rank
  claim every other: u32 {
    other == entry.member or @rank_of(other) == (old self).rank_outside(start, other)
  }

  var at = start
  while at > 0 and entry.is_before(@heap[(at - 1) / fan_out]) {
    // In both loops, the heap is in order apart from the hole that the entry will fill.
    invariant @has_hole(at, entry.member)

    parent = (at - 1) / fan_out
    @place(at, @heap[parent])
    at = parent
  }

  while fan_out * at + 1 < @heap.size {
    invariant @has_hole(at, entry.member)

    invariant at == 0 or not entry.rank.is_ahead_of(@heap[parent_of(at)].rank)

    eldest = fan_out * at + 1
    var child = eldest
    for sibling in eldest + 1..min(eldest + fan_out, @heap.size) {
      invariant eldest <= child < sibling
      invariant every seen in eldest..sibling {
        not @heap[seen].rank.is_ahead_of(@heap[child].rank)
      }

      if @heap[sibling].is_before(@heap[child]) { child = sibling }
    }

    if not @heap[child].is_before(entry) { break }
    @place(at, @heap[child])
    at = child
  }

  @place(at, entry)
}

fn Ranking.place(edit self, at: Size, entry: Entry) {
  @heap[at] = entry
  @positions[entry.member] = at
}

fn Entry.is_before(self, other: Entry) -> Bool {
  (@rank.pass, @rank.seniority) < (other.rank.pass, other.rank.seniority)
}

// The rest of this file is only for the proofs.

spec fn parent_of(at: Int) -> Int { (at - 1) / fan_out }

// A member's rank, if it's anywhere in the heap but at `hole`.
spec fn Ranking.rank_outside(self, hole: Int, member: u32) -> Rank? {
  at = try @positions.get(member)
  if at != hole and at < @heap.size and @heap[at].member == member { @heap[at].rank } else { none }
}

// Whether the heap is in order apart from one place, which is kept for `member`.
spec fn Ranking.has_hole(self, hole: Int, member: u32) -> Bool {
  0 <= hole < @heap.size
    and member < @positions.size
    and (every at in 0..@heap.size {
      at == hole or (@heap[at].member != member and @positions.get(@heap[at].member) == at)
    })
    and (every at in 1..@heap.size {
      at == hole
        or parent_of(at) == hole
        or not @heap[at].rank.is_ahead_of(@heap[parent_of(at)].rank)
    })
    and every at in 1..@heap.size {
      if hole > 0 and parent_of(at) == hole {
        not @heap[at].rank.is_ahead_of(@heap[parent_of(hole)].rank)
      }
    }
}
