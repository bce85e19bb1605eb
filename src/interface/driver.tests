// Helpers for the tests that type keys and read the screen. A Session runs the view with no
// terminal.
import extra/term_ui as ui
import extra/tui { Frame }
import ../amounts
import ../app { App }
import ../model
import ../night { Night }
import ../recipe { Recipe }
import ../view
import ../workload { Totals }

// A generated recipe has at most 91 rows, and they all fit on a screen of this size.
pub const tall = (100, 106)

pub const nothing_is_better = "No arrangement is better than this one."

// The interface as it is when the recipe has just been opened.
pub fn app_for(take recipe: Recipe) -> App { App.new(Night.of(recipe)) }

pub fn render(edit session: ui.Session, edit app: App) -> Frame {
  session.render((edit provider) => with ui.View = edit provider { view.show(edit app, "r.json") })
}

// Types each group of keys in turn, and returns the last screen.
pub fn press(edit app: App, groups: [Str], size: (Int, Int) = (80, 24)) -> Text {
  var session = ui.Session.new(size)
  for keys in groups {
    _ = render(edit session, edit app)
    session.send_keys(keys)
  }

  render(edit session, edit app).text()
}

// Whether a line of the screen has these words, however they're spaced.
pub fn shows(screen: Str, words: Str) -> Bool {
  screen.lines().any(line => line.words().list().join(" ").contains(words))
}

// How the screen should word the change in the work, and in the peak.
pub fn changes(was: Totals, now: Totals) -> (Text, Text) {
  (amounts.change(was.work, now.work), amounts.change(was.peak_storage, now.peak_storage))
}

// The same for two recipes, whose totals come from the slow model.
pub fn trends(before: Recipe, after: Recipe) -> (Text, Text) {
  changes(model.workload_of(before).totals, model.workload_of(after).totals)
}
