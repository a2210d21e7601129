# Notes

## Rules that must always hold
1. My task never runs on a core in the same tick as a stranger's, even during a changeover.
2. When my task is the most deserving, it gets the next turn, with or without a partner. That's
   decided for each core: it's the task that has waited longest, in the group that has held that
   core least for its weight.
3. Every forced idle tick is charged to exactly one group, and I pay for no other idleness.
   - An idle thread is forced when a task that's queued on that core is running nowhere, and could
     have used it. A group with a core to itself pays for none, even if strangers wait elsewhere.
   - In a changeover, the outgoing group pays while its task is slow to stop, and the incoming group
     pays while the core is flushed for it.
4. In my turn, a thread isn't left idle while a task of mine that could use it is waiting.
5. Borrowing never costs anyone a turn, and no task runs in two places at once.
6. Nobody can take my share of a core by starting more tasks, by leaving and coming back, or by
   being removed and added again under the same id.
7. Whether a group with no tasks is removed or kept makes no difference to my turns, so long as its
   id isn't added again.
8. No core is vacant in a tick while a movable task is left waiting.
   - A task is movable if it named no core, isn't pinned, and isn't on a thread of its core. While a
     core is being flushed for a group, the first two in that group's line there aren't movable.
9. Only a movable task is moved. A move never takes my task off a thread, loses it, or sheds a debt.
   Once moved, my task runs before it moves again, unless it's enqueued anew or handed over.
10. A handover never loses my task, or puts it on another core. It changes no group's debt, and
    nothing that has already been charged.
11. Unless it's dequeued, my task is shown as stopping for all of its stop ticks before it loses its
    thread.
12. A group that always has a task on a core keeps a steady share of it, however the others come and
    go.

## Other rules
These are the ones that neither SPEC.md nor README.md gives.

### Debts and credit
- **Paying.** A group with no task on a core keeps its share there until it has paid its debt, and
  spends that share on the debt, even if it has been removed. So the others are repaid while it
  sleeps. Nothing is paid while the core is vacant.
- **Forgiving.** While anything on a core is owed to groups that have left it, sleepers' debts there
  are forgiven tick by tick: they run down as usual, but the groups with tasks share each whole
  tick. What a leaver was owed doesn't pass to another group as credit.
- **Writing off.** A group's debt on a core is written off when it begins a turn there with nobody
  left to repay, even after a move.
- **Forgetting.** Nothing is kept of a group on a core once a tick has found it with no task and no
  debt there, even with the core vacant. So it loses its credit, and earns none in its sleep. In a
  workload, it keeps its credit if one job ends or sleeps in the tick that another arrives or wakes.
- **Joining.** A new group doesn't pay for its first turn in advance. One that's added under a
  removed group's id owes, on each core, the ticks that that one has yet to pay, never rounded down,
  and pays them out of its own share from then on. It inherits no credit.
- For all of these, a moved task has left one core and joined the other just before that tick, and a
  task that's handed over has left one group and joined the other.

### Groups
- A removed group's id is unknown to every call at once. Apart from its debts, a group that's added
  under that id is a stranger: its account is empty, it counts as added last, it has no last core,
  and a core is flushed for it.

### Turns and changeovers
- A turn ends early when its group has no task left on the core, and never for a newcomer.
- Draining and flushing count as holding the core. A flush doesn't use up the slice.
- There's no flush for a core's first group, or when the last group to run there returns. A flush
  that's abandoned starts again from the beginning.
- No task starts on a core that's draining for a stranger. If the same group has the next turn, its
  other tasks take each thread as it comes free. If slow friends keep both threads through a whole
  turn, the most deserving task stays first in line for its group's next one.

### Placing, moving and borrowing
- The part of a thread that a new task would get on a core is its group's weight over the total
  weight of the groups with tasks there, counting the new task. That's multiplied by 2/n if its
  group would have n tasks there and n is above 2. Parts are compared exactly, and debts and credit
  don't count.
- A tie in placing goes to a core where the group has a task, then to its last core, which is the
  one from which a task of its was last dequeued, then to the lowest number. Neither a move nor a
  handover is a dequeue. A task that's dequeued while its handover waits counts for the new group.
- Cores take work in the order of their numbers, and the second task may come from any core. The
  group's turn there begins with any flush. A moved task belongs to its new core, and keeps its
  place in the order of enqueuing. If its old core was draining for it, that drains for the tick.
- A loan lasts one tick. Cores borrow in the order of their numbers, whether or not their idleness
  would be forced, and take the friend that was enqueued first.

### Handovers
- A task that's handed over counts as newly enqueued for borrowing and for moves, but the handover
  isn't counted as a move.
- Whether a handover waits is decided when it's asked for. If so, the task is charged to its old
  group, and goes over straight after its last tick on the thread. Tasks that stop in the same tick
  go over in the order of their cores and threads. If not, its new group holds the core while it
  stops, as in a drain.
- A later handover of a task replaces one that's waiting, and one to the old group calls it off,
  though the task still stops.
- An id that isn't queued is refused before an unknown group is.

### Workloads
- Jobs that arrive or wake in the same tick are enqueued in the order that they're listed. Jobs that
  stop in the same tick are dequeued in the order of the cores and threads that they ran on.
- A step of 0 ticks is skipped, and a job that ends with a sleep finishes when it wakes.
- A group's share in a report is its part of all that was charged, including forced idle. Capacity
  lost to isolation is forced idle as a part of all the run's thread ticks.
