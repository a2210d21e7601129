import random

test "members come out in order, whatever was added, moved and removed" (seed: u32) {
  var rng = random.new(seed), ranking = Ranking(), passes = Map<u32, Int>()
  for _ in 0..120 {
    member = u32(rng.below(40))
    pass = rng.below(20)
    rank = Rank { pass, seniority: member }
    expect ranking.has(member) == passes.has(member)
    if not passes.has(member) {
      ranking.add(member, rank)
      passes[member] = pass
    } else if rng.below(2) == 0 {
      ranking.update(member, rank)
      passes[member] = pass
    } else {
      ranking.remove(member)
      _ = passes.swap_remove(member)
    }
  }

  for (_, member) in passes.map((key, pass) => (pass, key)).sorted() {
    expect ranking.first() == member
    ranking.remove(member)
  }

  expect ranking.first() is none
}
