// What happened in a scripted workload. In its timelines, a TaskId is a position in `jobs`, and a
// GroupId is a position in `groups`.

pub module

import ./coresched { Account, CoreTick }

// A stretch of ticks in which a core did the same thing.
pub data Span { start: Int, ticks: Int, each_tick: CoreTick }

// `share` is the group's fraction of all that was charged, which includes forced idle.
pub data GroupResult { name: Text, account: Account, share: F64 }

// `finished_at` is none for a job that the run's `until` cut short.
pub data JobResult { name: Text, ran: Int, finished_at: Int? }

// The machine's capacity, in ticks of one hardware thread. Quiet stretches are skipped and not
// played, so the total can be more than an Int holds.
pub data Capacity { total: i128, ran: Int, forced_idle: Int }

// The idleness that no waiting task could have filled on its own core.
pub fn Capacity.unused(self) -> i128 { @total - @ran - @forced_idle }

// The fraction of the total that was forced idle.
pub fn Capacity.lost_to_isolation(self) -> F64 { fraction(@forced_idle, @total) }

pub data Report {
  ticks: Int,
  timelines: List<List<Span>>,  // One for each core, covering every tick in order.
  groups: List<GroupResult>,
  jobs: List<JobResult>,
  capacity: Capacity,
}

// What a core did in a tick, or none if the run had no such core or tick.
pub fn Report.at(self, core: Int, tick: Int) -> CoreTick? {
  if not 0 <= tick < @ticks { return none }
  spans = try @timelines.get(core)
  spans.get(spans.partition_point(span => span.start <= tick) - 1)?.each_tick
}

// A part of nothing is 0, so that an empty run reports no NaN.
internal fn fraction(part: i128, whole: i128) -> F64 {
  if whole == 0 { 0.0 } else { F64(part) / F64(whole) }
}
