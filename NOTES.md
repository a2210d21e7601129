# Notes

## Open questions
None.

## Rules that must always hold
1. My task never runs on a core in the same tick as a stranger's, even during a changeover.
2. When my task is the most deserving, it gets the next turn, with or without a partner. That's
   decided for each core: it's the task that has waited longest, in the group that has held that
   core least for its weight.
3. Every forced idle tick is charged to exactly one group, and I pay for no other idleness.
   - An idle thread is forced when a task that's queued on that core is running nowhere, and could
     have used it. A group with a core to itself pays for none, even if strangers wait elsewhere.
   - In a changeover, the outgoing group pays while its task is slow to stop, and the incoming group
     pays while the core is flushed for it.
4. In my turn, a thread isn't left idle while a task of mine that could use it is waiting.
5. Borrowing never costs anyone a turn, and no task runs in two places at once.
6. Nobody can take my share of a core by starting more tasks, by leaving and coming back, or by
   being removed and added again under the same id.
7. Whether a group with no tasks is removed or kept makes no difference to my turns, so long as its
   id isn't added again.
8. No core is vacant in a tick while a movable task is left waiting.
   - A task is movable if it named no core, isn't pinned, and isn't on a thread of its core. While a
     core is being flushed for a group, the first two in that group's line there aren't movable.
9. Only a movable task is moved. A move never takes my task off a thread, loses it, or sheds a debt.
   Once moved, my task runs before it moves again, unless it's enqueued anew or handed over.
10. A handover never loses my task, or puts it on another core. It changes no group's debt, and
    nothing that has already been charged.
11. Unless it's dequeued, my task is shown as stopping for all of its stop ticks before it loses its
    thread.
12. A group that always has a task on a core keeps a steady share of it, however the others come and
    go.

## Other rules
- Shares are fair on each core, and not across the machine: a group has a share of every core that
  its tasks are on.
- A task with no core is placed as it's enqueued, and a job each time that it arrives or wakes. It
  goes where it would get the largest part of a thread. Counting the new task, that's its group's
  weight over the total weight of the groups with tasks there, times 2/n if its group would have n
  tasks there and n is above 2. Parts are compared exactly, and debts and credit don't count.
- A tie goes to a core where the group has a task, then to the core from which one of its tasks was
  last dequeued, then to the lowest number. Neither a move nor a handover is a dequeue, and a group
  that's added again has no last core.
- After every core has picked and before any borrows, the cores with no task take work in the order
  of their numbers, even with borrowing off. Each takes the movable task that was enqueued first,
  and that group's next from any core. The group's turn begins in that tick, with any flush.
- A moved task belongs to its new core, and keeps its place in the order of enqueuing. For debts and
  credit, it has left one core and joined the other just before that tick.
- A move doesn't change what the old core has picked. If that core was draining for the group that
  moved, it drains for that tick too.
- A task that's handed over keeps its id, core, pin and stop ticks, and may still be moved if it
  named no core. It joins the back of its new group's line, and counts as newly enqueued for
  borrowing and for moves. For debts and credit, it has left one group and joined the other. It
  isn't counted as a move.
- A task that was moved, and is handed over before it has run, may move again.
- Handing a task to the group that it's in changes nothing. An id that isn't queued is refused
  before an unknown group is.
- A running task that's handed over is asked to stop, and keeps its thread for the stop ticks that
  it has left. If the handover doesn't wait, its new group holds the core meanwhile, as in a drain.
- The handover of a running task with stop ticks left waits in just three cases: its old group has
  another task on that core, the machine has a flush, or its new group is in debt on that core.
- Whether a handover waits is decided when it's asked for. If so, the task runs, is shown and is
  charged in its old group, and goes over straight after its last tick on the thread. Tasks that
  stop in the same tick go over in the order of their cores and threads.
- While a handover waits, neither group can be removed. The refusal says that the group has tasks if
  it has any, and otherwise that a handover is waiting for it.
- A later handover of a task replaces one that's waiting, and one to the old group calls it off,
  though the task still stops. If the task is dequeued, that counts for the new group's tie in
  placing.
- Neither placing, a handover nor a tick searches through the waiting tasks.
- Of two groups that are equally deserving, the one that was added first goes first. README.md
  says where rounding may break the tie instead. A debt that passes to a new weight is never rounded
  down.
- A turn is never cut short for a newcomer. It ends early only when its group has no task left there.
- When a group's last task leaves a core, it keeps what it's owed there if another is enqueued
  before the next tick. If a tick passes first, even with the core vacant, it loses that. In a
  workload, it keeps it if one job ends or sleeps in the tick that another arrives or wakes.
- A group earns no credit while it has no task on a core, and still owes for its last turn if it
  comes straight back. Until it has paid, it keeps its share of the core and spends that on the
  debt, so the others are repaid while it sleeps. Nothing is paid while the core is vacant.
- While anything on a core is owed to groups that have left it, sleepers' debts there are forgiven
  tick by tick: they run down as usual, but the groups with tasks share each whole tick. What a
  leaver was owed doesn't pass to another group as credit.
- A group's debt on a core is written off when it begins a turn there with nobody left to repay,
  even after a move.
- Nothing is kept of a group on a core once a tick has found it with no task and no debt there.
- A removed group's id is unknown to every call at once, but it goes on paying its debts like a
  sleeper. Once they're paid, nothing of it is kept.
- A task's stop ticks count from the end of the turn in which it took its thread, or from a
  handover. It's shown as stopping in just those ticks, whatever the core's phase.
- Draining and flushing count as holding the core. A flush doesn't use up the slice.
- No task starts on a core that's draining for a stranger. If the same group has the next turn, its
  other tasks take each thread as it comes free.
- If slow friends keep both threads through a whole turn, the most deserving task stays first in
  line for its group's next one.
- There's no flush for a core's first group, or when the last group to run there returns. A flush
  that's abandoned starts again from the beginning.
- A group that's added under a removed one's id owes, on each core, the ticks that that one has yet
  to pay there. It pays them out of its own share from then on, with or without a task. It inherits
  no credit, its account is empty, it counts as added last, and the core is flushed for it.
- A new group doesn't pay for its first turn in advance. A different id is a different customer, so
  each of a stream of new ids has a share of its own until it has paid.
- A loan lasts one tick. Cores borrow in the order of their numbers, whether or not their idleness
  would be forced, and take the friend that was enqueued first. A task with `stop_ticks` isn't lent.
- In a workload, jobs that arrive or wake in the same tick are enqueued in the order that they're
  listed. A step of 0 ticks is skipped, and a job that ends with a sleep finishes when it wakes.
- Jobs that stop in the same tick are dequeued in the order of the cores and threads that they ran
  on.
- A group's share in a report is its part of all that was charged, including forced idle. Capacity
  lost to isolation is forced idle as a part of all the run's thread ticks.
