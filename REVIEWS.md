# Reviews

## 2027-01-09, at dccc847: no bug found

**Tried,** from a separate program that adds the package:
- README.md's three examples, the demo, and its figures of 1% and 12.5%. All match.
- 100,000 random runs of 900 ticks, with refused calls, repeated handovers, and the largest ids,
  weights, slices, flushes and stop ticks. Nothing panicked. No task was lost, ran twice or starved,
  no flush was missed, no handover was late, and the accounts added up.
- 20,000 runs in which rivals of weights 1 to 1,000 pass slow tasks on, and are removed and added
  again. A resident never fell behind its share by more than one turn for each rival.
- Workloads that are empty, have odd names or steps of 0 ticks, or reach the last tick of an Int.
- 400,000 tied groups with handovers in every tick, ids that differ only in their high bits, 4,096
  cores, and 200,000 jobs. Times grow as README.md says.

**For the owner to decide,** worst first. Each was seen, and looks deliberate. Unless given, there's
one core, slices and weights are 1, and there's no flush.
1. **A slow task can lose its thread to a stranger with no drain and no warning.** With slices of 4,
   a1 has 4 stop ticks and runs alone. If b1 is enqueued after 1 tick, a1 drains for 4 before b1
   starts. If it's enqueued after 6, there's no drain: a1 is `running` in tick 8, and b1 has its
   thread in tick 9, just as with no stop ticks. a1 spent them in its group's second turn, and
   `tick` doesn't show that. A caller that waits for `draining` to stop a task would have it still
   running beside a stranger. A handover does the same: with flushes of 1, a task with 5 stop ticks
   that has run alone for 6 is off its thread in the very next tick. Should a task get all its stop
   ticks then, or should `tick` say which tasks are stopping?
2. **A debt is written off when its group begins a turn with nobody else on the core.** Neither
   README.md nor NOTES.md said so, and rule 9 says that a move never sheds a debt. With two cores, a
   holds core 1 for 101 ticks while b waits, and both leave. A tick later both come back, and a
   waits 51 ticks. But if a task of a's was moved to core 1 in that tick, or enqueued there, a waits
   none. With the rule that a missed tick costs a group its credit, short sleeps cost a lot. Beside
   a job with 100 stop ticks, one of equal weight that sleeps 1 tick after every 10 gets 9% of the
   core. With no stop ticks, it gets 49%.
3. **A stream of new ids with slow tasks can take nearly all of a core.** Our group and a resident
   both weigh 99. Each of our tasks has 50 stop ticks, runs for a tick, is handed to a new id of
   weight 1, and runs 50 more. The resident holds 1.9% of 200,000 ticks, and 2.5% if the tasks are
   dequeued and enqueued instead. If 100 ids are reused, it holds its third. README.md warns of new
   ids, but its example is far milder.
4. **A handover that waits departs from the ticket,** as NOTES.md's first question says. With slices
   of 4, a1 has 2 stop ticks, runs beside a2 for a tick, and is handed to b. It runs beside a2 for
   two more, shown under a. `hand_over` doesn't say that it's waiting, and removing b is refused
   with "still has tasks queued", though b has none yet.
5. **Busy cores aren't evened out,** as README.md says. Twenty jobs of twenty groups are placed on
   two cores, and nine on core 1 end after a tick. After 1,000 ticks the tenth there has run 991,
   and the ten on core 0 have run 100 each.

## 2027-01-09, at 61dff49: two bugs

**Tried,** from a separate program that adds the package:
- 10,000 random runs of 200 ticks with every kind of call, against a new model that uses exact
  fractions, since the project's own rounds as the scheduler does. Five differed, all by rounding.
- Shares over millions of ticks, beside builds that are short or are canceled while they wait.
- Jobs of a million steps, a chart and summary of 200,000 groups, a chart's empty and backward
  ranges, every `until` of a small workload, and copying a Scheduler. All were right and quick.

**Bugs,** worst first. Each has one core and no flush. Weights are 1 unless given.
1. **A task that's always ready is slowly starved when others leave while they wait.**
   - Input: slices of 4. A resident always has a task. One build at a time runs for a turn, and is
     then dequeued, its group is removed, and the next comes under a new id. A visitor, which keeps
     one id, is enqueued after the first tick of every turn and dequeued after the last, so it
     never runs.
   - Right: the resident keeps a steady share, of about a third or more. It holds half if there's no
     visitor, and a third if the visitor stays queued and runs. Rule 6 says that leaving and coming
     back can't take my share.
   - Seen: it holds 36 of the first 1,000 turns, 115 of 10,000 and 1,155 of a million (0.12%), and
     is still falling. By then it waits 1,730 turns for one. With a weight of 99 it holds 11% of the
     million, against 87% if the visitor stays.
   - Ordinary use does it too. With slices of 10, keep three builds queued beside the resident, each
     needing 1 to 10 ticks at random, and cancel each with a chance of 0.5% in every tick. The
     resident holds 6.2% of the first 10,000 ticks, and 0.31% of ten million. It's 0.33% if 1,000
     customers take turns under their own ids, as README.md advises, and 3.3% with new ids and no
     cancels. If builds need 1 to 50 ticks, it holds a steady 23%.
   - Each step follows a rule in NOTES.md, so a mend may have to change one. I count it as a bug
     because no owner would want a share that falls toward nothing. Unlike case 3 of the last
     review, it needs no stop ticks or handover.
2. **Rounding breaks ties, and shows a debt that isn't there, though no weight is above 16.**
   - Input: slices of 1. Add 17 groups with a task each, and tick 17 times. Add an 18th with a task.
   - Right: it waits 17 ticks. All are equally deserving, and NOTES.md has the one that was added
     first go first, unless a weight is above 16. After 16 or 18 groups, the newcomer does go last.
   - Seen: it runs at once, ahead of all 17. So does a newcomer after 19, 23 or 27 groups, or after
     17 ticks of just two with weights of 8 and 9.
   - Input: the same 17 groups and ticks, but the 17th's task has 3 stop ticks. Hand it to the first.
   - Right: it's shown and charged under the first from the next tick, as with 16 or 18 groups. That
     group has had exactly its share, so none of the three reasons to wait applies.
   - Seen: the handover waits, and the 17th is shown and charged for 3 more ticks.

**For the owner to decide.** The last review's five cases are still open.
- **A group that's kept takes memory for every core that it has ever been on.** With 128 cores,
  20,000 kept groups and 200 tasks queued at a time, three million builds took 243 MB and 38 s. If
  each group is removed and added again when its last task leaves, they take 13 MB and 7 s.
  README.md doesn't say that keeping a group costs anything.
