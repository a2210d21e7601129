// One core: whose turn it is, and which tasks are on its two hardware threads.

import ./contenders { Contenders, TeamSlot, Tenant }
import ./ledger { CoreTick, Runner }
import ./roster { Roster, TaskSlot }

pub type Positive = Int where it >= 1

pub data Machine {
  cores: Positive = 1,
  slice_ticks: Positive = 1,  // How long a group's turn on a core lasts.
}

type Seat { slot: TaskSlot, runner: Runner }

type Turn { team: TeamSlot, slice_left: Int }

pub type Core {
  contenders: Contenders = Contenders(),
  turn: Turn? = none,
  seats: [Seat?; 2] = [none, none],
  waiting: Size = 0,  // How many of its tasks have no seat.
}

pub fn Core.new() -> Core { Core {} }

pub fn Core.holder(self) -> Tenant? { @contenders.team((try @turn).team).tenant }

pub fn Core.add_team(edit self, tenant: Tenant) -> TeamSlot { @contenders.add_team(tenant) }

pub fn Core.enqueue(edit self, edit roster: Roster, slot: TaskSlot) {
  team = roster.tasks.at(slot).team
  @contenders.add_task(team)
  @line_up(edit roster, team, slot)
}

// A turn ends early if its group has no task left here.
pub fn Core.dequeue(edit self, edit roster: Roster, slot: TaskSlot) {
  team = roster.tasks.at(slot).team
  if @thread_of(slot) is some(thread) {
    @seats[thread] = none
  } else {
    roster.waiting.remove(edit @contenders.team(team).waiting, slot)
    @waiting -= 1
  }

  @contenders.remove_task(team)
  if @contenders.team(team).task_count == 0 and @turn?.team == team { @turn = none }
}

fn Core.thread_of(self, slot: TaskSlot) -> Size? { @seats.find_where(seat => seat?.slot == slot) }

fn Core.line_up(edit self, edit roster: Roster, team: TeamSlot, slot: TaskSlot) {
  roster.waiting.push(edit @contenders.team(team).waiting, slot)
  @waiting += 1
}

// Chooses for both threads at once, from the core's own tasks.
pub fn Core.pick(edit self, edit roster: Roster, machine: Machine) {
  if @turn is some(turn) and turn.slice_left == 0 { @end_turn(edit roster, turn.team) }
  if @turn is none { @begin_turn(machine) }
  if @turn is some(turn) { @fill_seats(edit roster, turn.team) }
}

fn Core.end_turn(edit self, edit roster: Roster, team: TeamSlot) {
  for thread in 0..2 {
    if @seats[thread].take() is some(seat) { @line_up(edit roster, team, seat.slot) }
  }

  @contenders.rerank(team)
  @turn = none
}

fn Core.begin_turn(edit self, machine: Machine) {
  team = @contenders.most_deserving() else return
  @contenders.begin_turn(team)
  @turn = Turn { team, slice_left: machine.slice_ticks }
}

// The first in a team's line is its most deserving task, and the next is that task's partner.
fn Core.fill_seats(edit self, edit roster: Roster, team: TeamSlot) {
  for edit seat in @seats {
    if seat is not none { continue }
    slot = roster.waiting.pop(edit @contenders.team(team).waiting) else return
    task = roster.tasks.at(slot).task
    seat = Seat { slot, runner: Runner { task: task.id, group: task.group } }
    @waiting -= 1
  }
}

// Counts the tick against the group that holds the core, and says what each thread does in it.
pub fn Core.finish_tick(edit self) -> CoreTick {
  edit turn = @turn else return CoreTick.vacant()
  turn.slice_left -= 1
  @contenders.charge(turn.team)
  holder = @contenders.team(turn.team).tenant
  CoreTick.held(holder.id, :running, [@seats[0]?.runner, @seats[1]?.runner], @waiting)
}
