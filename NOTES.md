# Notes

## Open questions
- **Should a new group have to wait for its first turn?** Here it doesn't, and it owes nothing for a
  group that was removed. So rule 6 has a hole: a light rival that comes back as a new group after
  each turn gets ahead of its share. With weights of 99 and 1, it holds 47 of the first 1,000 ticks
  and not 10. The gain stops growing at about the time that it would have waited for a second turn
  (99 ticks there). Charging every new group for a turn in advance would close the hole, but each
  honest newcomer would then wait that long to start. Until that's decided, keep a stranger's group
  between its builds, and don't remove it and add it again.
- **Who is "most deserving"?** SPEC.md doesn't say. Here it's decided for each core: the task that has
  waited longest, in the group that has held that core least for its weight. Ranking groups first
  keeps a stranger from gaining time on a core by starting more tasks there.
- **When is an idle thread "forced"?** Here, when a task that's queued on that core is running
  nowhere, and could have used the thread. A group with a core to itself pays for no idleness, even
  if strangers are waiting on other cores.
- **Who pays for a changeover?** Here the outgoing group pays while its task is slow to stop, and the
  incoming group pays while the core is flushed for it.
- **Should it balance load?** SPEC.md only asks for partners to be borrowed. So the caller chooses
  each task's core, and a core with no tasks of its own stays empty.

## Rules that must always hold
1. My task never runs on a core in the same tick as a stranger's, even during a changeover.
2. When my task is the most deserving, it gets the next turn, with or without a partner.
3. Every forced idle tick is charged to exactly one group, and I pay for no other idleness.
4. In my turn, a thread isn't left idle while a task of mine that could use it is waiting.
5. Borrowing never costs anyone a turn, and no task runs in two places at once.
6. Nobody can take my share of a core by starting more tasks, or by leaving and coming back.

## Other rules
- Shares are fair on each core, and not across the machine: a group has a share of every core that
  the caller puts its tasks on.
- Of two groups that are equally deserving, the one that was added first goes first. With a weight
  above 16, rounding may break the tie instead.
- A turn is never cut short for a newcomer. It ends early only when its group has no task left there.
- A group earns no credit while it has no task on a core, and still owes for its last turn if it
  comes straight back. Until it has paid, it keeps its share of the core and spends that on the debt,
  so the others are repaid while it sleeps.
- Draining and flushing count as holding the core. A flush doesn't use up the slice.
- No task starts on a core that's draining for a stranger. If the same group has the next turn, its
  other tasks take each thread as it comes free.
- If slow friends keep both threads through a whole turn, the most deserving task stays first in
  line for its group's next one.
- There's no flush for a core's first group, or when the last group to run there returns. A flush
  that's abandoned starts again from the beginning.
- A group that's removed and added again is a stranger, with an empty account.
- A loan lasts one tick. Cores borrow in the order of their numbers, whether or not their idleness
  would be forced, and take the friend that was enqueued first. A task with `stop_ticks` isn't lent.
- In a workload, jobs that arrive or wake in the same tick are enqueued in the order that they're
  listed. A step of 0 ticks is skipped, and a job that ends with a sleep finishes when it wakes.
- A group's share in a report is its part of all that was charged, including forced idle. Capacity
  lost to isolation is forced idle as a part of all the run's thread ticks.
