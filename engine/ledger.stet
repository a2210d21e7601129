// What a core did in one tick, and what a group is charged for it. Every decision of the scheduler
// leaves through `CoreTick.held`, so the rules on isolation and charging are stated here.

// The caller chooses the numbers for both kinds of id.
pub type TaskId = distinct Int
pub type GroupId = distinct Int

// A task on a hardware thread.
pub data Runner {
  task: TaskId,
  group: GroupId,
  is_borrowed: Bool = false,  // Whether it's queued on some other core.
  is_stopping: Bool = false,  // Whether this is one of its stop ticks, whatever the core's phase.
}

// What a hardware thread does for a tick. A forced idle tick names the group that pays for it.
pub type Activity = runs(Runner) | forced_idle(GroupId) | idle

// A core is `vacant` when it has no tasks. A changeover has two phases: `draining` while a task of
// the outgoing group has yet to stop, and `flushing` while the state that it left is cleared. A
// task may stop with no drain, so go by its `is_stopping`.
pub type Phase = vacant | running | draining | flushing

pub type CoreTick {
  pub readonly phase: Phase,
  pub readonly holder: GroupId?,
  pub readonly threads: [Activity; 2],
}
  // Only the group that holds the core runs on it, or pays for it.
  claim every thread in @threads {
    match thread {
      :runs(runner) => @holder == runner.group
      :forced_idle(payer) => @holder == payer
      :idle => true
    }
  }
  // Strangers are never side by side.
  claim if @threads[0] is :runs(a) and @threads[1] is :runs(b) { a.group == b.group }

pub CoreTick is Equal

internal fn CoreTick.vacant() -> CoreTick {
  CoreTick { phase: :vacant, holder: none, threads: [:idle, :idle] }
}

// Describes a tick in which `holder` has the core, and `waiting` of the core's tasks run nowhere.
// It's proved that no stranger is ever passed in. The check stays, as a second line of defense.
internal fn CoreTick.held(
  holder: GroupId,
  phase: Phase,
  runners: [Runner?; 2],
  waiting: Size,
) -> CoreTick {
  require is_trusted(runners[0], holder), is_trusted(runners[1], holder)
  proved require every runner in runners { runner is none or runner?.group == holder }
  claim result.holder == holder and result.phase == phase
  claim every thread in 0..2 { result.threads[thread].runner() == runners[thread] }

  // Each waiting task accounts for one empty thread.
  claim result.forced_idle() == min(2 - result.busy(), waiting)

  // Nobody pays for a thread that no task wanted, and none that was wanted goes unpaid.
  claim if waiting == 0 {
    every thread in result.threads { thread is not :forced_idle(_) }
  }

  claim if waiting >= 2 {
    every thread in result.threads { thread is not :idle }
  }

  first = activity(runners[0], holder, is_wanted: waiting > 0)
  second = activity(runners[1], holder, is_wanted: waiting > Int(runners[0] is none))
  CoreTick { phase, holder, threads: [first, second] }
}

fn is_trusted(runner: Runner?, holder: GroupId) -> Bool {
  if runner is some(seated) { seated.group == holder } else { true }
}

fn activity(runner: Runner?, holder: GroupId, is_wanted: Bool) -> Activity {
  if runner is some(seated) { return :runs(seated) }
  if is_wanted { :forced_idle(holder) } else { :idle }
}

pub fn Activity.runner(self) -> Runner? {
  if self is :runs(runner) { runner } else { none }
}

// How many of the two threads run a task.
pub fn CoreTick.busy(self) -> Int { @count(thread => thread is :runs(_)) }

// How many run a task from another core.
pub fn CoreTick.borrowed(self) -> Int {
  @count(thread => thread is :runs(runner) and runner.is_borrowed)
}

// How many are idle because of isolation.
pub fn CoreTick.forced_idle(self) -> Int { @count(thread => thread is :forced_idle(_)) }

fn CoreTick.count(self, matches: fn(Activity) -> Bool) -> Int {
  Int(matches(@threads[0])) + Int(matches(@threads[1]))
}

// What a group has been charged, in ticks of one hardware thread, and its tasks' moves.
pub data Account {
  ran: Int = 0,
  borrowed: Int = 0,         // The part of `ran` that its tasks spent away from their own cores.
  unpaired_idle: Int = 0,    // Forced idle beside a task that had no partner.
  changeover_idle: Int = 0,  // Forced idle while a core was draining or flushing.
  moves: Int = 0,            // How many times one of its tasks was moved to another core.
}

pub fn Account.forced_idle(self) -> Int { @unpaired_idle + @changeover_idle }

pub fn Account.charged(self) -> Int { @ran + @forced_idle() }

// Whether this is `before`, plus just the threads in `ticks` that bear the name of `owner`.
internal spec fn Account.adds_up(self, before: Account, owner: GroupId, ticks: [CoreTick]) -> Bool {
  @ran == before.ran + ticks.sum(tick => tick.runs_for(owner))
    and @unpaired_idle + @changeover_idle
      == before.unpaired_idle + before.changeover_idle + ticks.sum(tick => tick.idles_for(owner))
}

internal spec fn CoreTick.runs_for(self, group: GroupId) -> Int {
  Int(@threads[0].runner()?.group == group) + Int(@threads[1].runner()?.group == group)
}

internal spec fn CoreTick.idles_for(self, group: GroupId) -> Int {
  Int(@threads[0] == :forced_idle(group)) + Int(@threads[1] == :forced_idle(group))
}

// Adds a tick to the account of `owner`, which has to be the group that held the core.
internal fn Account.charge(edit self, owner: GroupId, tick: CoreTick) {
  require tick.holder == owner
  proved require tick.holder == owner
  claim @ran == old @ran + tick.threads.count(thread => thread is :runs(_))

  // The owner pays once for each forced idle thread, and all of those bear its name.
  spec forced = tick.threads.count(thread => thread is :forced_idle(_))
  claim @unpaired_idle + @changeover_idle == old @unpaired_idle + old @changeover_idle + forced
  claim @unpaired_idle + @changeover_idle
    == old @unpaired_idle
      + old @changeover_idle
      + tick.threads.count(thread => thread == :forced_idle(owner))

  @ran += tick.busy()
  @borrowed += tick.borrowed()
  if tick.phase is :running {
    @unpaired_idle += tick.forced_idle()
  } else {
    @changeover_idle += tick.forced_idle()
  }
}
