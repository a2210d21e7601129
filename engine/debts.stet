// What a tick does to the debts on a core. The rules are under "Debts and credit" in NOTES.md.
//
// A team's debt is its lead over the fair pass, and a team that's behind that has credit. No pass
// is ever lowered, so a debt only shrinks when the fair pass rises. Paying, forgiving and writing
// off are the three reasons for it to rise, and they differ in how far it goes in a tick:
//
//   paying       by one tick shared among all the teams, sleepers too    `pay_and_forgive`
//   forgiving    by up to one tick shared among the teams with tasks     `pay_and_forgive`
//   writing off  straight to the pass of the team whose turn begins      `write_off`
//
// A sleeper that the fair pass has reached owes nothing, and is forgotten. That's all that a vacant
// tick does.

part of contenders

// Charges a team for holding the core for a tick, after writing off any debt if `writes_off`. It
// keeps its place until `rerank`. Each sleeper that then owes nothing is moved to `forgotten`.
pub fn Contenders.charge(edit self, slot: TeamSlot, writes_off: Bool, edit forgotten: List<Team>) {
  proved require @is_contending(slot), forgotten.is_empty()
  claim @has_only_lost_sleepers(old self, holder: slot, up_to: @fair_pass)
  claim @lacks_just(forgotten, old self) and @is_tidy()

  // Sleepers only slow the fair pass while all that's owed is owed to teams that have tasks.
  spec turn_pass = if writes_off { (old self).rank(slot)?.pass } else { none }
  spec from = max(old @fair_pass, turn_pass else old @fair_pass)
  claim @net_debt < @total_weight or @fair_pass >= from + unit_stride / @ranked_weight

  // Nor does it ever outrun those teams' shares by more than rounding.
  claim from <= @fair_pass <= from + unit_stride / @ranked_weight + 1

  if writes_off { @write_off(slot, edit forgotten) }
  @teams.at(slot).hold_for_a_tick()
  @net_debt += unit_stride
  prove @lacks_just(forgotten, old self)
  prove every other: TeamSlot {
    other == slot or @find(other) is none or @find(other) == (old self).find(other)
  }

  @pay_and_forgive(edit forgotten)
}

// Nothing is paid while the core is vacant, but each sleeper that owes nothing is forgotten.
pub fn Contenders.pass_vacant_tick(edit self, edit forgotten: List<Team>) {
  proved require forgotten.is_empty()

  @forget_sleepers(up_to: @fair_pass, edit forgotten)
}

// A turn goes to the most deserving team. If even that one is in debt, no team with a task is owed
// anything, so there's nobody left to repay.
fn Contenders.write_off(edit self, slot: TeamSlot, edit forgotten: List<Team>) {
  proved require forgotten.is_empty()

  if not @is_in_debt(slot) { return }
  pass = @teams.at(slot).pass

  // The leavers go first, since a long debt times their weight could overflow.
  @forget_sleepers(up_to: pass, edit forgotten)
  @raise_fair_pass(pass - @fair_pass)
}

// Raises the fair pass until the teams owe no more than they're owed. The tick that has just been
// added to `net_debt` is shared by the sleepers too, which is how they pay. Any more is owed to
// teams that have left, and is forgiven.
fn Contenders.pay_and_forgive(edit self, edit forgotten: List<Team>) {
  proved require @ranked_weight > 0
  claim @has_only_lost_sleepers(old self, holder: none, up_to: @fair_pass)
  claim @lacks_just_more(forgotten, old forgotten, old self) and @is_tidy()
  claim @ranked_weight == old @ranked_weight
  claim old @fair_pass <= @fair_pass <= old @fair_pass + unit_stride / @ranked_weight + 1
  claim @net_debt < @total_weight or @fair_pass >= old @fair_pass + unit_stride / @ranked_weight

  // Forgiving any faster would give the teams that have tasks a credit that they never waited for.
  limit = @fair_pass + unit_stride.ceil_div(@ranked_weight)
  loop {
    invariant @has_only_lost_sleepers(old self, holder: none, up_to: @fair_pass)
    invariant @lacks_just_more(forgotten, old forgotten, old self)
    invariant old @fair_pass <= @fair_pass <= limit and @ranked_weight == old @ranked_weight

    if @net_debt > 0 {
      @raise_fair_pass(min(@net_debt / @total_weight, limit - @fair_pass))
    }

    // Once a sleeper has paid, the rest of the tick is shared out without it.
    sleeper = @first_sleeper(up_to: @fair_pass) else return
    forgotten.push(@forget(sleeper))
  }
}

// A sleeper that was kept once the fair pass had reached it would earn credit in its sleep.
fn Contenders.forget_sleepers(edit self, up_to: i128, edit forgotten: List<Team>) {
  proved require forgotten.is_empty()
  claim @has_only_lost_sleepers(old self, holder: none, up_to) and @lacks_just(forgotten, old self)
  claim @fair_pass == old @fair_pass and @ranked_weight == old @ranked_weight
  claim if up_to >= @fair_pass { @is_tidy() }

  while @first_sleeper(up_to) is some(sleeper) {
    invariant @has_only_lost_sleepers(old self, holder: none, up_to)
    invariant @lacks_just(forgotten, old self)

    forgotten.push(@forget(sleeper))
  }
}

// The sleeper with the lowest pass, unless that's above `up_to`.
fn Contenders.first_sleeper(self, up_to: i128) -> TeamSlot? {
  sleeper = try @sleepers.first()
  if @teams.at(sleeper).pass <= up_to { sleeper } else { none }
}

fn Contenders.raise_fair_pass(edit self, step: i128) {
  @fair_pass += step
  @net_debt -= step * @total_weight
}
