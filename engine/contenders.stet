// The groups that compete for one core, and which of them deserves it most.
//
// This is stride scheduling. A group's pass grows by its stride for each tick that it holds the
// core, whether or not it fills both threads, which is what makes forced idle cost it future turns.
// What a division leaves over is carried to the next tick, so a pass is its exact value rounded
// down once. Passes that should be equal are then equal, however they got there.
//
// This file adds, ranks and removes teams. debts.stet has what a tick does to them.

part debts, proofs/contenders

import ./ledger { GroupId }
import ./lines { Line }
import ./pool { Pool }
import ./ranking { Rank, Ranking }

pub type Weight = u32 where it >= 1
type TotalWeight = Int where it >= 0
pub type GroupSlot = u32
pub type TeamSlot = u32

// The stride for a weight of 1. 720,720 is the least number that every weight up to 16 divides, so
// their strides need no rounding. The zeros put even the heaviest weight's stride over 10^8, while
// a stride still fits in an Int, and an i128 holds over 10^20 of them. Any other value would round
// differently, and so change who wins some ties.
const unit_stride = 720_720 * 1_000_000_000_000

// Time on a core that a group has to pay back, with `unit_stride` to a tick whatever its weight.
pub type Debt = i128

// What a core knows of a group. Seniority counts the groups that were added before it.
pub data Tenant { id: GroupId, slot: GroupSlot, weight: Weight, seniority: Int }

// A group's tasks on one core. It outlives them until a tick finds that it owes nothing, so a group
// keeps its credit between two tasks, and can't shed a debt by leaving. If the group is removed in
// debt, it outlives that too, as an orphan.
pub type Team {
  pub readonly tenant: Tenant,
  pub readonly task_count: Size = 0,
  pub readonly waiting: Line,  // The second index, in which a partner is looked up.
  pass: i128,
  remainder: Int = 0,  // What rounding has left out of the pass, times the weight.
  pub readonly is_orphan: Bool = false,
}
  claim 0 <= @remainder < @tenant.weight

pub fn Team.rank(self) -> Rank { Rank { pass: @pass, seniority: @tenant.seniority } }

// How much longer it has held the core than a team of its weight that's at `pass`.
fn Team.lead_over(self, pass: i128) -> Debt { (@pass - pass) * @tenant.weight + @remainder }

fn Team.hold_for_a_tick(edit self) {
  claim self == Team { ..old self, pass: @pass, remainder: @remainder }
  claim @held() == (old self).held() + unit_stride and is_stride(@pass - old @pass, @tenant.weight)

  gain = unit_stride + @remainder
  stride = gain / Int(@tenant.weight)  // Named, so that it isn't a slower division of i128s.
  @pass += stride
  @remainder = gain % Int(@tenant.weight)
}

// Who has tasks on a core, as one group sees it: how many are its own, and what the other groups
// weigh together.
pub data Crowd { friends: Size, strangers_weight: Int }

pub type Contenders {
  teams: Pool<Team> = Pool(),
  ranking: Ranking = Ranking(),  // The teams that have tasks.
  // The teams that have none. Each keeps its share until the fair pass has reached it, so that the
  // others catch up while it sleeps, and not at a newcomer's expense.
  sleepers: Ranking = Ranking(),
  total_weight: TotalWeight = 0,   // Of all the teams.
  ranked_weight: TotalWeight = 0,  // Of just the teams that have tasks.
  // The pass of a team that always got exactly its share. A new team starts here, so sleeping earns
  // no credit, and a stream of newcomers can't starve one that waits.
  fair_pass: i128 = 0,
  // What the teams owe, less what they're owed. Apart from rounding, it's the debt to those who
  // have left. Ticks forgive it, or debtors would pile up and stall the fair pass.
  net_debt: Debt = 0,
}
  claim @ranking.is_valid() and @sleepers.is_valid()
  // The running totals are exact, so rounding never adds up.
  claim @total_weight == @teams.sum(team => team.tenant.weight)
  claim @ranked_weight
    == @teams.sum(team => if team.task_count > 0 { team.tenant.weight } else { 0 })
  claim @net_debt == @teams.sum(team => team.held()) - @fair_pass * @total_weight
  claim every slot: TeamSlot { (@ranking.rank_of(slot) is not none) == @is_contending(slot) }
  claim every slot: TeamSlot {
    @sleepers.rank_of(slot)
      == if @teams.get(slot) is some(team) and team.task_count == 0 {
        some(team.rank())
      } else {
        none
      }
  }

pub fn Contenders.new() -> Contenders { Contenders {} }

pub fn Contenders.team(self, slot: TeamSlot) -> read Team { @teams.at(slot) }

pub fn Contenders.line(self, slot: TeamSlot) -> edit Line { @teams.at(slot).waiting }

// `slot` is the group's team here, if it has one.
pub fn Contenders.crowd(self, slot: TeamSlot?) -> Crowd {
  own = slot else return Crowd { friends: 0, strangers_weight: @ranked_weight }
  team = @teams.at(own)
  own_weight = if team.task_count > 0 { Int(team.tenant.weight) } else { 0 }
  Crowd { friends: team.task_count, strangers_weight: @ranked_weight - own_weight }
}

pub fn Contenders.is_in_debt(self, slot: TeamSlot) -> Bool { @teams.at(slot).pass > @fair_pass }

// NOTES.md's rule on joining: a team starts at the fair pass, plus any debt that it inherits.
pub fn Contenders.add_team(edit self, tenant: Tenant, waiting: Line, debt: Debt = 0) -> TeamSlot {
  claim max(debt, 0) <= @debt(result, tenant.id) < max(debt, 0) + tenant.weight
  claim @has_other_debts_of(tenant.id, old self)
  claim if debt == 0 { @has_debts_of(old self) and @debt(result, tenant.id) == 0 }

  // A debt that's too small to show in the pass is rounded up, so that a change of weight sheds
  // none.
  lead = if debt > 0 { max(debt, i128(tenant.weight)) } else { 0 }
  pass = @fair_pass + lead / tenant.weight
  slot = @teams.add(Team { tenant, waiting, pass, remainder: Int(lead % tenant.weight) })
  @sleepers.add(slot, @teams.at(slot).rank())
  @total_weight += tenant.weight
  @net_debt += lead
  slot
}

// Returns true if the team is in debt, and so stays as an orphan.
pub fn Contenders.remove_team(edit self, slot: TeamSlot) -> Bool {
  require not @ranking.has(slot)
  proved require @find(slot) is not none
  claim @shares_like(old self)
  claim result or every id: GroupId { @debt(slot, id) == 0 }

  is_in_debt = @is_in_debt(slot)
  if is_in_debt { @teams.at(slot).is_orphan = true } else { _ = @forget(slot) }
  is_in_debt
}

// Returns what it had yet to pay.
pub fn Contenders.remove_orphan(edit self, slot: TeamSlot, id: GroupId) -> Debt {
  require @teams.at(slot).is_orphan, @teams.at(slot).tenant.id == id
  claim @differs_only_in_orphans(old self)
  claim max(result, 0) == (old self).debt(slot, id) and @has_other_debts_of(id, old self)

  orphan = @forget(slot)
  if orphan.pass > @fair_pass { orphan.lead_over(@fair_pass) } else { 0 }
}

fn Contenders.forget(edit self, sleeper: TeamSlot) -> Team {
  @sleepers.remove(sleeper)
  team = @teams.remove(sleeper)
  @total_weight -= team.tenant.weight
  @net_debt -= team.lead_over(@fair_pass)
  team
}

pub fn Contenders.add_task(edit self, slot: TeamSlot) {
  proved require @find(slot) is not none
  claim @changed_only(slot, old self) and @is_stale(slot) == (old self).is_stale(slot)
  claim @task_count(slot) == (old self).task_count(slot) + 1
  claim @rank(slot) == (old self).rank(slot) and @has_debts_of(old self)

  edit team = @teams.at(slot)
  team.task_count += 1
  if team.task_count == 1 {
    @ranked_weight += team.tenant.weight
    @sleepers.remove(slot)
    @ranking.add(slot, team.rank())
  }
}

pub fn Contenders.remove_task(edit self, slot: TeamSlot) {
  proved require @find(slot) is not none
  claim @changed_only(slot, old self) and (if @is_stale(slot) { (old self).is_stale(slot) })
  claim @task_count(slot) == (old self).task_count(slot) - 1
  claim @rank(slot) == (old self).rank(slot) and @has_debts_of(old self)

  edit team = @teams.at(slot)
  team.task_count -= 1
  if team.task_count == 0 {
    @ranked_weight -= team.tenant.weight
    @ranking.remove(slot)
    @sleepers.add(slot, team.rank())
  }
}

// How many tasks a team has plays no part in this, so a lone task is never passed over.
pub fn Contenders.most_deserving(self) -> TeamSlot? {
  claim if result is none {
    every slot: TeamSlot { not @is_contending(slot) }
  }

  claim if result is some(best) and every slot: TeamSlot { not @is_stale(slot) } {
    @is_most_deserving(best)
  }

  @ranking.first()
}

pub fn Contenders.rerank(edit self, slot: TeamSlot) {
  claim @changed_only(slot, old self) and not @is_stale(slot)
  claim @find(slot) == (old self).find(slot)

  @ranking.update(slot, @teams.at(slot).rank())
}
