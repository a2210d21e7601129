// Builds that come and go beside a resident. Each is a numbered group with one task.
import coresched { GroupId, Scheduler }
import random { Rng }
import ../helpers { hold, leave }

pub const resident_number = -1

pub data Build { number: Int, work_left: Int }

// Runs a tick, and ends each build that's done or is canceled. Returns whether the resident held
// the core.
pub fn play_builds(
  edit scheduler: Scheduler,
  edit builds: List<Build>,
  edit rng: Rng,
  cancels_one_in: Int?,
) -> Bool {
  holder = hold(edit scheduler)
  for edit build in builds {
    if holder == GroupId(build.number) { build.work_left -= 1 }
    if cancels_one_in is some(odds) and rng.below(odds) == 0 { build.work_left = 0 }
    if build.work_left == 0 { leave(edit scheduler, build.number) }
  }

  builds.retain(build => build.work_left > 0)
  holder == GroupId(resident_number)
}
