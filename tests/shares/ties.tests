// Ties and debts are exact while the same groups have shared a core since its first tick.
import coresched { GroupId, Machine, Scheduler, TaskId }
import random
import ../helpers { a, b, c, follow, hold, join, play_stops, streaks, task, weighted }

test "a newcomer goes last when every group has had a tick" {
  groups = each(16, 17, 18)
  var scheduler = Scheduler(Machine {})
  for number in 1..=groups { join(edit scheduler, number) }
  _ = streaks(edit scheduler, groups)
  join(edit scheduler, groups + 1)
  for number in 1..=groups + 1 { expect hold(edit scheduler) == GroupId(number) }
}

test "a newcomer goes last when weights of 8 and 9 have had their shares" {
  var scheduler = weighted(Machine {}, [8, 9], [task("a1"), task("b1")])
  _ = streaks(edit scheduler, 17)
  join(edit scheduler, 3)
  expect streaks(edit scheduler, 3) == [(a, 1), (b, 1), (c, 1)]
}

test "a handover doesn't wait for a group that has had exactly its share" {
  var scheduler = Scheduler(Machine {})
  for number in 1..=16 { join(edit scheduler, number) }
  join(edit scheduler, 17, stop_ticks: 3)
  _ = streaks(edit scheduler, 17)
  scheduler.hand_over(TaskId(17), a)
  expect play_stops(edit scheduler, 4) == ["(a7) a1", "(a7)", "(a7)", "b2"]
  expect (scheduler.account(a)?.ran, scheduler.account(GroupId(17))?.ran) == (5, 1)
}

test "a tie between weights of 1 and 17 goes to the group that was added first" {
  var scheduler = weighted(Machine {}, [1, 17], [task("a1"), task("b1")])
  expect streaks(edit scheduler, 20) == [(a, 1), (b, 17), (a, 1), (b, 1)]
}

// How long each group has held the core. Shares are compared by multiplying, so nothing is rounded.
data Tally { weights: List<Int>, held: List<Int> }

fn Tally.most_deserving(self) -> Int {
  var best = 0
  for group, held in @held {
    if held * @weights[best] < @held[best] * @weights[group] { best = group }
  }

  best
}

fn Tally.is_in_debt(self, group: Int) -> Bool {
  @held[group] * @weights.sum() > @held.sum() * @weights[group]
}

fn Tally.expect_turn(edit self, edit scheduler: Scheduler) {
  best = @most_deserving()
  expect hold(edit scheduler) == GroupId(best)
  @held[best] += 1
}

test "turns, debts and a newcomer's place are exact for weights up to 1,000" (seed: u32) {
  var rng = random.new(seed), scheduler = Scheduler(Machine {})
  (heaviest, most_groups) = each((1, 60), (30, 12), (1000, 4))
  factor = 1 + rng.below(heaviest)  // A common factor makes for more ties.
  weights =
    List.filled_by(2 + rng.below(most_groups), _ => factor * (1 + rng.below(heaviest / factor)))
  for group, weight in weights { join(edit scheduler, group, weight) }

  // After whole rounds, every group has had exactly its share.
  round = weights.sum() / factor
  ticks = round * (1 + rng.below(3)) + if rng.below(2) == 0 { 0 } else { rng.below(round) }
  var tally = Tally { weights, held: List.filled(weights.size, 0) }
  for _ in 1..ticks {
    tally.expect_turn(edit scheduler)
    if rng.below(8) == 0 { follow(edit scheduler, rng.below(weights.size)) }
  }

  // The last tick goes to a slow task. Its group can be removed unless its handover waits.
  last = tally.most_deserving()
  follow(edit scheduler, last, stop_ticks: 1)
  tally.expect_turn(edit scheduler)
  for heir in 0..weights.size {
    if heir == last { continue }
    var handed = copy scheduler
    handed.hand_over(TaskId(last), GroupId(heir))
    if tally.is_in_debt(heir) {
      expect handed.remove_group(GroupId(last)) fails :busy_group(_)
    } else {
      _ = handed.remove_group(GroupId(last))
    }
  }

  // A newcomer waits for just the groups that have had no more than the share that it enters at.
  follow(edit scheduler, last)
  join(edit scheduler, weights.size, 1 + rng.below(heaviest))
  loop {
    best = tally.most_deserving()
    if tally.held[best] * weights.sum() > ticks * weights[best] { break }
    tally.expect_turn(edit scheduler)
  }

  expect hold(edit scheduler) == GroupId(weights.size)
}
