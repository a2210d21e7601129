# Notes

## Open questions
- **Who is "most deserving"?** SPEC.md doesn't say. Here it's decided for each core: the task that has
  waited longest, in the group that has held that core least for its weight. Ranking groups first
  keeps a stranger from gaining time on a core by starting more tasks there.
- **When is an idle thread "forced"?** Here, when a task that's queued on that core is running
  nowhere, and could have used the thread. A group with a core to itself pays for no idleness, even
  if strangers are waiting on other cores.
- **Who pays for a changeover?** Here the outgoing group pays while its task is slow to stop, and the
  incoming group pays while the core is flushed for it.
- **Should it balance load?** SPEC.md only asks for partners to be borrowed. So the caller chooses
  each task's core, and a core with no tasks of its own stays empty.

## Rules that must always hold
1. My task never runs on a core in the same tick as a stranger's, even during a changeover.
2. When my task is the most deserving, it gets the next turn, with or without a partner.
3. Every forced idle tick is charged to exactly one group, and I pay for no other idleness.
4. In my turn, a thread isn't left idle while a task of mine that could use it is waiting.
5. Borrowing never costs anyone a turn, and no task runs in two places at once.
6. Nobody can take my share of a core by starting more tasks, or by leaving and coming back.
