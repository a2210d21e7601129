// A report as text for people.

pub module

import unicode
import ./coresched { Activity, Phase }
import ./report { Report }

// Draws a row for each hardware thread, with a column for each of the run's ticks in `from..to`.
//   A  a task of the first group, B of the second, and # of any after Z
//   a  a borrowed task of that group
//   !  forced idle, for want of a partner
//   ~  forced idle, in a changeover
//   .  idle, with nothing waiting
pub fn chart(report: Report, from: Int = 0, to: Int = Int.max_value()) -> Text {
  var rows = List<List<Text>>()
  for core in 0..report.timelines.size {
    for thread in 0..2 {
      var cells = ""
      for tick in max(from, 0)..min(to, report.ticks) {
        state = report.at(core, tick) else panic("a timeline has a gap")
        cells.push_char(symbol(state.threads[thread], state.phase))
      }

      rows.push([if thread == 0 { "core {core}" } else { "" }, cells])
    }
  }

  unicode.format_table(rows, [])
}

// A table of what each group was charged, and a line on the machine's capacity.
pub fn summary(report: Report) -> Text {
  var rows: List<List<Text>> = [["", "group", "ran", "borrowed", "unpaired", "changeover", "share"]]
  for index, group in report.groups {
    account = group.account
    rows.push([
      "{letter(index)}",
      group.name,
      "{account.ran}",
      "{account.borrowed}",
      "{account.unpaired_idle}",
      "{account.changeover_idle}",
      percent(group.share),
    ])
  }

  capacity = report.capacity
  lost = percent(capacity.lost_to_isolation())
  unicode.format_table(rows, [:left, :left, :right, :right, :right, :right, :right])
    + "lost to isolation: {capacity.forced_idle} of {capacity.total} thread ticks ({lost})\n"
}

fn symbol(activity: Activity, phase: Phase) -> Char {
  match activity {
    :runs(runner) if runner.is_borrowed => letter(Int(runner.group)).lower_ascii()
    :runs(runner) => letter(Int(runner.group))
    :forced_idle(_) => if phase is :running { '!' } else { '~' }
    :idle => '.'
  }
}

fn letter(group: Int) -> Char { Char("ABCDEFGHIJKLMNOPQRSTUVWXYZ".get(group) else '#') }

fn percent(fraction: F64) -> Text { "{(100.0 * fraction).to_fixed(1)}%" }
