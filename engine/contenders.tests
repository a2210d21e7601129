import ./lines { LineName }

fn Contenders.join(edit self, seniority: u32, weight: Weight) -> TeamSlot {
  tenant = Tenant { id: GroupId(Int(seniority)), slot: seniority, weight, seniority }
  slot = @add_team(tenant, Line(proof_only(LineName { group: tenant.id })))
  @add_task(slot)
  slot
}

// Gives out turns of one tick, and returns who got them.
fn Contenders.turns(edit self, count: Size) -> List<TeamSlot> {
  var winners = List<TeamSlot>(), forgotten = List<Team>()
  for _ in 0..count {
    winner = @most_deserving() else panic("nobody wants the core")
    @charge(winner, writes_off: @is_in_debt(winner), edit forgotten)
    @rerank(winner)
    winners.push(winner)
  }

  winners
}

test "turns are shared by weight" {
  weight = u32(each(1..40))
  var contenders = Contenders()
  light = contenders.join(0, 2)
  _ = contenders.join(1, weight)
  expect contenders.turns(10 * (2 + weight)).count(winner => winner == light) == 20
}

test "sleeping earns no credit" {
  var contenders = Contenders()
  worker = contenders.join(0, 1)
  sleeper = contenders.join(1, 1)
  contenders.remove_task(sleeper)
  _ = contenders.turns(100)
  woken = contenders.join(1, 1)  // A tick has forgotten its old team.
  expect contenders.turns(4) == [worker, woken, worker, woken]
}

test "leaving and coming back sheds no debt" {
  var contenders = Contenders(), won = 0
  cheat = contenders.join(0, 1)
  _ = contenders.join(1, 9)
  for _ in 0..100 {
    if contenders.turns(1) == [cheat] { won += 1 }
    contenders.remove_task(cheat)
    contenders.add_task(cheat)
  }

  expect won == 10
}

test "a stream of newcomers doesn't starve a resident" {
  var contenders = Contenders(), won = 0
  resident = contenders.join(0, 1)
  _ = contenders.join(1, 1)
  for now in 1..=100 {
    winner = contenders.turns(1)[0]
    if winner == resident {
      won += 1
    } else {
      _ = contenders.join(u32(1 + now), 1)
      contenders.remove_task(winner)
    }
  }

  expect won == 50
}
