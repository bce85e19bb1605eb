// Styles and small pieces of text that the main screen and the dialogs have in common.
import extra/term_ui as ui
import extra/tui { Run, Style }
import ./amounts
import ./goal
import ./recipe { LimitMb }
import ./workload { Totals }

pub const muted = Style { dim: true }
pub const strong = Style { bold: true }
pub const alarm = Style { color: :red, bold: true }

// The table of totals has a column of names, and a column of figures for the work and for the peak.
const name_width = 12
const figure_width = 10
pub const table_width = name_width + 2 * figure_width

// How an amount changes, in green if it falls and in red if it rises.
fn trend(before: i128, after: i128) -> Run {
  color: tui.Color = if after < before { :green } else if after > before { :red } else { :usual }
  Run { text: amounts.change(before, after), style: Style { color } }
}

fn table_line(name: Str, work: Run, peak: Run) {
  runs: List<Run> = [
    Run { text: name.pad_end(name_width), style: muted },
    Run { ..work, text: work.text.pad_start(figure_width) },
    Run { ..peak, text: peak.text.pad_start(figure_width) },
  ]
  ui.styled_text(runs, wraps: false)
}

pub fn totals_heading() {
  table_line("", Run { text: "Work", style: muted }, Run { text: "Peak", style: muted })
}

pub fn totals_line(name: Str, totals: Totals) {
  work = Run { text: amounts.pixels(totals.work), style: strong }
  table_line(name, work, Run { text: amounts.bytes(totals.peak_storage), style: strong })
}

pub fn change_line(name: Str, before: Totals, after: Totals) {
  table_line(name, trend(before.work, after.work), trend(before.peak_storage, after.peak_storage))
}

// The limit, if there is one, and by how much the peak is over it, if it is.
pub fn limit_lines(totals: Totals, limit: LimitMb) {
  if limit > 0 {
    table_line("Limit", Run { text: "" }, Run { text: amounts.bytes(goal.bytes_in(limit)) })
  }

  if goal.excess(totals, limit) is some(bytes) {
    ui.label("over by {amounts.bytes(bytes)}".pad_start(table_width), style: alarm)
  }
}

pub fn effect(before: Totals, after: Totals) -> List<Run> {
  [
    Run { text: "work " },
    trend(before.work, after.work),
    Run { text: ", peak " },
    trend(before.peak_storage, after.peak_storage),
  ]
}
