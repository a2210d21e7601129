// A scheduler for cores whose two hardware threads share internal state. It picks for both threads
// together, only lets tasks of one trust group run side by side, and charges that group for the
// idleness that this forces.
//
// Make a Scheduler, add groups, enqueue tasks, and call `tick` to learn what each thread should do.
// A task that names no core is placed by the scheduler, and may be moved to a core that's empty.

pub module

import ./engine/contenders
import ./engine/cpu_core
import ./engine/ledger
import ./engine/roster
import ./engine/scheduler

pub type Scheduler = scheduler.Scheduler
pub type Refusal = scheduler.Refusal

// What a caller passes in.
pub type Machine = cpu_core.Machine
pub type Positive = cpu_core.Positive
pub type Ticks = roster.Ticks
pub type GroupId = ledger.GroupId
pub type Weight = contenders.Weight
pub type TaskId = ledger.TaskId
pub type Task = roster.Task

// What it gets back.
pub type CoreTick = ledger.CoreTick
pub type Phase = ledger.Phase
pub type Activity = ledger.Activity
pub type Runner = ledger.Runner
pub type Account = ledger.Account
