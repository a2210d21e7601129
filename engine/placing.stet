// Which core a task goes to, if it names none.

import ./contenders { Crowd, TeamSlot, Weight }
import ./cpu_core { Core }

// Returns the core on which a group's new task would get the largest part of a thread. `teams` are
// the group's, by core, and `last_core` is where one of its tasks was last dequeued.
pub fn best_core(cores: [Core], teams: Map<Int, TeamSlot>, weight: Weight, last_core: Int?) -> Int {
  require not cores.is_empty()
  claim 0 <= result < cores.size

  var best = 0, best_order: (i128, Bool, Bool)? = none
  for index, core in cores {
    crowd = core.crowd(teams.get(index))
    order = (dilution(crowd, weight), crowd.friends == 0, last_core != index)
    if best_order is some(least) and least <= order { continue }
    best = index
    best_order = order
  }

  best
}

// The new task would get `2 * weight / dilution` of a thread. The weight is the same on every core,
// so comparing these compares the parts exactly.
fn dilution(crowd: Crowd, weight: Weight) -> i128 {
  (i128(crowd.strangers_weight) + weight) * max(crowd.friends + 1, 2)
}
