# coresched: only friends share a core

This Stet package schedules tasks on cores whose two hardware threads share internal state, as a
code hosting site must when it runs strangers' builds. It picks for both threads together, only lets
tasks of one trust group run side by side, and charges that group for the idleness that this forces.
It only decides. It uses no clock, thread or file, and your program runs the tasks.

Add it to a Stet program with `stet add PATH/TO/THIS/FOLDER friends/coresched`. Each example below
is a whole program, which you can save there as example.stet and run with `stet run example.stet`.

## Schedule tasks a tick at a time

Make a Scheduler, add a group for each customer, and enqueue the tasks that are ready. Then call
`tick` to learn what each thread should do next.

```stet
import friends/coresched { GroupId, Machine, Scheduler, Task, TaskId }

fn main() {
  var scheduler = Scheduler(Machine { cores: 1 })
  (ann, bo) = (GroupId(1), GroupId(2))
  scheduler.add_group(ann)
  scheduler.add_group(bo)
  scheduler.enqueue(Task { id: TaskId(10), group: ann })
  scheduler.enqueue(Task { id: TaskId(20), group: bo })
  scheduler.enqueue(Task { id: TaskId(21), group: bo })

  for now in 0..2 {
    for core in scheduler.tick() {
      for thread in core.threads {
        match thread {
          :runs(runner) => Console.print("{now}: run task {Int(runner.task)}")
          :forced_idle(payer) => Console.print("{now}: idle, and group {Int(payer)} pays")
          :idle => Console.print("{now}: idle")
        }
      }
    }
  }
}
```
```text
0: run task 10
0: idle, and group 1 pays
1: run task 20
1: run task 21
```

Ann's task has no partner, so its sibling thread is forced to idle, and her group pays for that.

| Call | What it does |
|-|-|
| `add_group(id, weight = 1)` | Adds a trust group. If its id was used before, it owes what the old group has yet to pay. |
| `enqueue(task)` | Makes a task ready, when it starts or wakes. If it names no core, this chooses one. |
| `dequeue(id)` | Takes out a task that has finished or gone to sleep. Its thread is free in the next tick. |
| `hand_over(id, group)` | Hands a waiting or running task over to another group. It stays on its core, at the back of that group's line. |
| `tick()` | Says what each core's two threads do next, and charges for it. |
| `core_of(id)` | The core that a task is on now, or none if it isn't queued. |
| `account(id)` | What a group has run and borrowed, the forced idle that it has paid for, and its tasks' `moves`. |
| `remove_group(id)` | Forgets a group that has no tasks, and returns its final account. Nobody's turns change. |

A bad id or core fails with a `Refusal`. So does removing a group that has tasks (`busy_group`), or
that has none while a handover is waiting for it (`awaited_group`).

These are the settings of a machine and of a task.

| Setting | Default | Meaning |
|-|-|-|
| `Machine.cores` | 1 | How many cores there are, each with two threads. |
| `Machine.slice_ticks` | 1 | How long a group's turn on a core lasts. |
| `Machine.flush_ticks` | 0 | How long both threads idle between groups, while you clear the core's state. |
| `Machine.borrows` | true | Whether partners are borrowed from other cores. |
| `Task.core` | none | The task's own core, from which it's never moved. With none, the scheduler places it, and may move it. |
| `Task.stop_ticks` | 0 | How long the task keeps its thread after its turn is over. |
| `Task.is_pinned` | false | Whether to keep other cores from borrowing or taking it. It's still placed if it names no core. |

## Run a scripted workload

A workload plays a script of jobs through a scheduler. It reports each core's timeline, each group's
share, and the capacity that was lost to isolation.

```stet
import friends/coresched { Machine }
import friends/coresched/display
import friends/coresched/workload { Group, Job, Workload }

fn main() {
  report = Workload {
    machine: Machine { cores: 2, slice_ticks: 4, flush_ticks: 1 },
    groups: [Group { name: "ann", weight: 2 }, Group { name: "bo" }],
    jobs: [
      Job { name: "compile", group: "ann", core: 0, steps: [:run(16)] },
      Job { name: "test", group: "ann", core: 1, steps: [:run(7), :sleep(3), :run(6)] },
      Job { name: "bundle", group: "bo", core: 0, arrives: 1, steps: [:run(9)], stop_ticks: 1 },
    ],
  }.run()

  Console.print(display.chart(report))
  Console.print(display.summary(report))
}
```
```text
core 0  AAAA~BBBBB~AAAAAAAA~BBBB
        .!!!...!!~.!!!!!!!!.....
core 1  AAAAAAA...AAAAAA........
        ....aaa...a.............

   group  ran  borrowed  unpaired  changeover  share
A  ann     29         4        11           1  74.5%
B  bo       9         0         2           3  25.5%
lost to isolation: 17 of 96 thread ticks (17.7%)
```

A letter is a group's task, in lower case if it's borrowed. `!` is forced idle for want of a
partner, `~` is forced idle in a changeover, and `.` is plain idle. The [Report](report.stet) has
all of this as data, and when each job finished. [demo/main.stet](demo/main.stet) compares a
workload with and without borrowing: `stet build demo/main.stet -o tmp/demo && tmp/demo`.

## Leave the cores to the scheduler

If a task or a job names no core, the scheduler places it, and may move it later.

```stet
import friends/coresched { Machine }
import friends/coresched/display
import friends/coresched/workload { Group, Job, Workload }

fn main() {
  report = Workload {
    machine: Machine { cores: 2, slice_ticks: 4, flush_ticks: 1 },
    groups: [Group { name: "ann" }, Group { name: "bo" }, Group { name: "cy" }],
    jobs: [
      Job { name: "compile", group: "ann", steps: [:run(12)] },
      Job { name: "lint", group: "bo", steps: [:run(2)] },
      Job { name: "test", group: "cy", steps: [:run(6), :sleep(2), :run(3)] },
    ],
  }.run()

  Console.print(display.chart(report))
  Console.print("cy's moves: {report.groups[2].account.moves}")
}
```
```text
core 0  AAAAAAAAAAAA..
        !!............
core 1  BB~CCCCCC..CCC
        ..............

cy's moves: 1
```

A task goes to the core where it would get the largest part of a thread, and a job is placed afresh
each time that it arrives or wakes. A core with no task takes one that's waiting elsewhere, and a
friend of it too if there is one. Here `test` waits on core 0, and moves when `lint` ends.
[NOTES.md](NOTES.md) has the exact rules.

## How it picks

1. Each core ranks the groups that want it by how long they've held it for their weights. The most
   deserving task is the one that has waited longest in the first of them. A tick counts the same
   whether the group fills one thread or two, so forced idle comes out of that group's share.
2. The partner is looked up in a second index, which lines up the core's tasks by trust group.
3. Once every core has picked, each that has no task takes the movable task that was enqueued first,
   and that group's next. This happens even with borrowing off.
4. A task that's still alone then borrows a friend that's waiting elsewhere.
5. Otherwise its sibling idles. If that keeps one of the core's tasks waiting, the group pays.

Of two groups that are equally deserving, the one that was added first goes first.

Amortized, a tick takes O(log groups) for each core, and so do `enqueue`, `dequeue` and `hand_over`.
Placing a task also looks at each core once, and `remove_group` at each handover that's waiting.
None of them searches through the waiting tasks. On one machine, [bench/main.stet](bench/main.stet)
took 80 ns for each core's tick with 1,000 tasks, and 730 ns with a million tasks in 100,000 groups.

## Shares and debts

A group that has held a core for more than its share owes the others that time, and one that has
held it for less has credit. A group that always has a task on a core keeps a steady share of it,
however the others come and go.

**Give a customer the same id each time that you add its group.** A debt follows its id, even if the
group is removed. A different id is a different customer, which owes nothing and has a share of its
own. You needn't remove a group between its builds. It only takes memory for the cores where it has
a task or a debt, or has had a task since the last tick.

A group keeps its credit on a core between two tasks, if you enqueue the second before the next
tick. If a tick passes without either, it loses that credit, and later ticks may forgive the debts
that matched it.

## Stopping a task, and handing one over

**Stop a task when its runner's `is_stopping` is true, and don't wait for `draining`.** A task is
shown so in just the ticks that it spends of its `stop_ticks`. They count from the end of the turn
in which it took its thread, or from a handover. If its group has the next turn too, the core is
`running` meanwhile, and a stranger may have the thread straight after. If the task is shown again
and isn't stopping, it has started afresh, with all of its `stop_ticks`. A task that has none is
never shown as stopping.

A task that's handed over keeps its id, core, pin and `stop_ticks`, and may still be moved if it
named no core. Unless the handover waits, the task is shown under its new group from the next tick,
and charged to it. If it's running, it gives up its thread as when a turn is over, and so keeps it
for the `stop_ticks` that it has left.

**Don't let a task start on its new group's work while `tick` still shows it under the old one.** A
handover waits for a running task to spend those ticks in just three cases: its old group has
another task on the core, the machine has a flush, or the new group is in debt there. Meanwhile the
task stays in its old group, and neither group can be removed.

## Limits

- **Busy cores aren't evened out.** Only a core with no task at all takes work, so one core may keep
  a long line while another has a single task. Shares are fair on each core, and not across the
  machine. A group has a share of every core that its tasks are on, and its debts and credit stay
  with the core where they arose.
- **A handover keeps a task's core,** so tasks that were placed together as friends stay together as
  strangers. On 8 cores at 55% load, with a flush of 1 and 2 stop ticks, builds that were handed
  over took 7.1 times as long as their work. When they were dequeued, and enqueued with no core,
  they took 1.3 times as long.
- **A steady share can be small,** since a group that has left in debt keeps a share until it has
  paid, and each new id has a share of its own.
  - Beside three short builds at a time, a group of equal weight holds about a fifth of a core, or a
    sixth if each build and each slice is one tick.
  - Beside a group of weight 99, a customer of weight 1 that's added again after each turn holds 1%
    of a core under one id, and 12.5% under a new id each time.
  - A rival that runs tasks with 50 stop ticks, and hands each to a new id, leaves a resident of its
    own weight 1.9% of a core. With 100 ids reused, the resident holds about a third. In those runs,
    the rival and the resident weighed 99, and each other id weighed 1.
- **A short sleep can cost a lot,** since a group loses its credit when it misses a tick. Beside a
  job with 100 stop ticks, one of equal weight that sleeps for 1 tick after every 10 gets 9% of the
  core.
- **A slow task is told to stop at the end of a turn,** even if it has the core to itself.
- **Rounding may break a tie.** For weights up to 1,000, ties and debts are exact while the same
  groups have shared a core since its first tick, and at the moment when the first newcomer joins
  them. Elsewhere they may not be.

## What's proved, and what's only tested

It's proved that strangers never share a core in a tick, that the most deserving task is never
passed over for want of a partner, and that each forced idle tick is charged to exactly one group.
[engine/rules.stet](engine/rules.stet) has those three rules. That shares follow the weights over
time, and that a flush comes between strangers, are only tested. `stet prove` checks the proofs, and
`stet test --scripts` runs the tests.

### Proved

All of this holds for any sequence of calls, with or without moves and handovers. The claims are in
[engine/scheduler.stet](engine/scheduler.stet), [engine/tick.stet](engine/tick.stet),
[engine/moving.stet](engine/moving.stet) and [engine/handing.stet](engine/handing.stet), in the
words of [engine/terms.stet](engine/terms.stet). While a handover waits, the task counts here as in
its old group. It goes over as `tick` returns, which counts as a call of its own.
- **Isolation.** Whatever runs on a core is a queued task of the group that holds the core, in a
  changeover too. Only a handover changes a task's group. No task runs in two places, and one that's
  pinned or slow to stop is never borrowed.
- **Time to stop.** Unless it's dequeued, a task keeps its thread for its `stop_ticks` after its
  turn is over, and each tick shows it there. It's shown as stopping in just those ticks. They
  count from the end of the turn in which it took the thread, even if its group has the next turn
  too, so it may have spent them all before a stranger's turn or a handover comes.
- **Which group is next.** Each turn goes to the first in rank of the groups with a task on that
  core, with or without a partner. A turn that's under way keeps the core. Only a tick begins one,
  and no other call ends one while its group has a task there. A core that has a task is never
  vacant. Between turns, a core only drains while a task that's slow to stop is on it. If that task
  has been handed over, its new group may hold the core for the drain, whatever its rank.
- **Which task is next.** While its group is running, a task only waits if friends from that core
  have both threads. A friend only goes ahead of a waiting task if it has waited longer, or was
  running and isn't yet due to stop. Only a tick gives a waiting task a thread, and no call lets one
  jump its line.
- **Rank.** A tick sets back the rank of the group that holds the core, by an amount that depends
  only on its weight, but for rounding that never adds up. It changes no other rank, though it may
  forget that of a group with no task and no debt there. Enqueuing, dequeuing and handing over
  change no rank.
- **Debts.** Only a tick lowers what an id owes on a core, even if its group is removed, or added
  again at any weight. Adding it again can round that up, by less than a part in 10^8 of a tick.
  Removing a group changes the rank of no group that has a task, and leaves each debtor its share.
  It isn't proved that a debt is ever paid: ticks may forgive it, or write it off.
- **Leavers.** In a tick on a busy core, the point at which a newcomer would enter the ranking moves
  on at least as if only the groups with tasks shared the core, unless all that's still owed there
  is owed to them. That claim is in [engine/debts.stet](engine/debts.stet), and holds to within
  rounding. That this gives a resident a steady share is only tested.
- **What's kept.** After a tick, a group only has a rank on the cores where it has a task or a debt.
- **Moves.** No core is vacant in a tick while a movable task is left waiting. Only a tick moves a
  task, only if it named no core and isn't pinned, and only to a core that had no task, where its
  group's turn begins in that tick. A move loses no task, and leaves every other core's turn and
  threads as they were picked. It changes no debt, though the rest of that tick can forgive
  one. Once moved, a task runs before it moves again, unless it's handed over.
- **Handovers.** A handover loses no task, puts none on another core, and changes no debt and no
  account. When it's made, the task keeps all but its group, and joins the back of its new line. If
  it was running, it first keeps its thread for just the `stop_ticks` that it has left, and no other
  task loses one. A handover only waits for a running task that has some left. Handing a task to its
  own group changes nothing, except to call off a handover that's waiting.
- **Charging.** A core has one forced idle thread for each of its tasks that runs nowhere, as far as
  its empty threads go. Each is added once to the account of the group that holds the core, as is
  each thread that runs a task. Nothing else adds to a group's `ran` or `forced_idle()`.
- **Refusals.** A call is refused just when its id or core is bad, or the group to remove has tasks
  or a handover waiting for it, and then it changes nothing. The reason that it gives is true.

These are about calls that return. It isn't proved that a call never panics, or that it ends. In a
program that adds this package, `stet prove` proves some of them again, which takes about a minute
the first time.

Isolation is also checked on every tick, though that check is proved never to fire. A stranger on a
core would cause a panic before `tick` returned.

### Only tested

These are tested by examples, and by random runs that are held to the rules in [NOTES.md](NOTES.md)
and compared with a plain version:
- How long a turn and a flush last, that a drain ends, and that a flush comes between strangers.
- Where a new group enters the ranking, or one that has missed a tick, how ticks pay, forgive and
  write off debts, and so that shares follow the weights, however groups come and go under their own
  ids. That a resident's share is steady beside a stream of new ids.
- How ties are broken, and that they and debts are exact as far as this page says.
- That all later turns are the same whether a group is removed or kept, and that nothing is kept of
  it once it has paid. That keeping 20,000 groups takes at most twice the memory of removing them,
  by [test/kept_groups.stet](test/kept_groups.stet).
- Which core a task is placed on, which movable tasks an empty core takes, and that it takes two if
  it can. That a moved task keeps its place for borrowing and for later moves.
- Which handovers of slow tasks wait, and that each is made once its task has stopped. That a task
  that's handed over counts as newly enqueued for borrowing and moves, and not as dequeued for a
  tie. Which of two refusals a call gets has only examples.
- That a million waiting tasks don't slow placing, a handover or a tick, by
  [test/crowded.stet](test/crowded.stet).
- That a partner is borrowed whenever one could be, which one, and that `borrows: false` stops it.
- An account's `borrowed` and `moves`, and how its forced idle is split between the two causes.
- Workloads and their reports. The chart and the summary have only examples.
