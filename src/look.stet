// Styles and small pieces of text that the main screen and the dialogs have in common.
import extra/tui { Run, Style }
import ./amounts
import ./workload { Totals }

pub const muted = Style { dim: true }
pub const strong = Style { bold: true }
pub const alarm = Style { color: :red, bold: true }

// How an amount changes, in green if it falls and in red if it rises.
pub fn trend(before: i128, after: i128, width: Size = 0) -> Run {
  color: tui.Color = if after < before { :green } else if after > before { :red } else { :usual }
  Run { text: amounts.change(before, after).pad_start(width), style: Style { color } }
}

pub fn effect(before: Totals, after: Totals) -> List<Run> {
  [
    Run { text: "work " },
    trend(before.work, after.work),
    Run { text: ", peak " },
    trend(before.peak_storage, after.peak_storage),
  ]
}
