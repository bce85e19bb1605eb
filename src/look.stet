// Styles and small pieces of text that the main screen and the dialogs have in common.
import extra/term_ui as ui
import extra/tui { Run, Style }
import ./amounts
import ./goal
import ./recipe { LimitMb }
import ./workload { Totals }

pub const muted = Style { dim: true }
pub const strong = Style { bold: true }
pub const alarm = Style { color: :red, bold: true }

// How an amount changes, in green if it falls and in red if it rises.
fn trend(before: i128, after: i128, width: Size = 0) -> Run {
  color: tui.Color = if after < before { :green } else if after > before { :red } else { :usual }
  Run { text: amounts.change(before, after).pad_start(width), style: Style { color } }
}

// A line of a table whose columns are the work and the peak.
fn table_line(name: Str, work: Str, peak: Str, style: Style) {
  runs: List<Run> = [
    Run { text: name.pad_end(12), style: muted },
    Run { text: work.pad_start(10) + peak.pad_start(10), style },
  ]
  ui.styled_text(runs, wraps: false)
}

pub fn totals_heading() { table_line("", "Work", "Peak", muted) }

pub fn totals_line(name: Str, totals: Totals) {
  table_line(name, amounts.pixels(totals.work), amounts.bytes(totals.peak_storage), strong)
}

pub fn change_line(name: Str, before: Totals, after: Totals) {
  runs: List<Run> = [
    Run { text: name.pad_end(12), style: muted },
    trend(before.work, after.work, 10),
    trend(before.peak_storage, after.peak_storage, 10),
  ]
  ui.styled_text(runs, wraps: false)
}

// The limit, if there is one, and by how much the peak is over it, if it is.
pub fn limit_lines(totals: Totals, limit: LimitMb) {
  if limit > 0 {
    table_line("Limit", "", amounts.bytes(goal.bytes_in(limit)), Style {})
  }

  if goal.excess(totals, limit) is some(bytes) {
    ui.label("over by {amounts.bytes(bytes)}".pad_start(32), style: alarm)
  }
}

pub fn effect(before: Totals, after: Totals) -> List<Run> {
  [
    Run { text: "work " },
    trend(before.work, after.work),
    Run { text: ", peak " },
    trend(before.peak_storage, after.peak_storage),
  ]
}
