// Undo and redo.
import ../change { Version }
import ../keyboard { down, end, escape, right, up }
import ../samples { coast, forked, pinning, quarters }
import ./driver { app_for, press, shows }

// Keys that are pressed at random: the shortcuts, the arrows, and digits for the forms.
const keys_to_try: [Str] = [
  down,
  down,
  down,
  up,
  right,
  escape,
  "\r",
  "\r",
  "\t",
  " ",
  "K",
  "J",
  "d",
  "m",
  "p",
  "[",
  "]",
  "l",
  "o",
  "*",
  "a",
  "i",
  "n",
  "e",
  "x",
  "u",
  "r",
  "0",
  "1",
  "2",
  "3",
  "4",
  "5",
]

test "what's redone can be undone again, and a form that changed nothing isn't a step to undo" {
  var app = app_for(forked())
  _ = press(edit app, [down, "]ur", "e\r", "u"])
  expect app.night().recipe == forked()
}

test "a new change leaves nothing to redo" {
  var app = app_for(forked())
  expect shows(press(edit app, [down, "]u]r"]), "There's nothing to redo.")
}

test "a change of the limit is unsaved, and can be undone" {
  var app = app_for(quarters())
  expect press(edit app, [down, "l8\r", "l\r"]).contains("unsaved") and app.current.selected == 1
  expect not press(edit app, ["u"]).contains("unsaved") and app.night().recipe == quarters()
  expect shows(press(edit app, ["r"]), "Limit 8.00 MB")
}

test "a pin, a limit, a declaration and a proposal are undone in turn, even after a save" {
  var app = app_for(coast())
  declare = "d" + down.repeat(4) + right.repeat(3) + " "  // calibrate with shrink
  proposed = press(edit app, [end, "*", "l2000\r", declare, escape, "o"])
  expect shows(proposed, "Best possible with 1 pin") and shows(proposed, "│ over by 304 MB │")
  expect shows(proposed, "│ Proposed 359 Gpx 2.30 GB │")
  _ = press(edit app, ["\r"])
  app.mark_saved()

  undone = press(edit app, ["u"])
  expect shows(undone, "Now 3.85 Tpx") and undone.contains("unsaved")
  expect shows(undone, "Since saved ▲ 971.1% ▲ 50%")

  pinned = pinning(coast(), [2])
  var limited = copy pinned
  limited.settings.storage_limit_mb = 2000
  expect app.night().recipe == samples.declaring(limited, [(:calibrate, :shrink)])
  for earlier in [limited, pinned, coast()] {
    _ = press(edit app, ["u"])
    expect app.night().recipe == earlier
  }

  expect shows(press(edit app, ["u"]), "There's nothing to undo.")

  redone = press(edit app, ["rrrr", end])  // Overview is below the first screenful.
  expect shows(redone, "Now 359 Gpx") and shows(redone, "Limit 2.00 GB")
  expect shows(redone, "* ◆ Overview") and not redone.contains("unsaved")
}

test "whatever is pressed, undo leads back to the start" (choices: List<u8>) {
  var app = app_for(forked())
  _ = press(edit app, choices.first_items(60).map(choice => keys_to_try[choice % keys_to_try.size]))
  while app.totals_before_last_change() is not none { app.undo() }
  expect app.night().recipe == forked()
}

test "undo and redo bring back each night just as it was left, with its selected row" (
  choices: List<u8>,
) {
  var app = app_for(samples.all_declared(forked())), left = List<Version>()
  for choice in choices.first_items(40) {
    (before, key) = (copy app.current, keys_to_try[choice % keys_to_try.size])
    if key is "u" | "r" { continue }
    _ = press(edit app, [key])
    if app.night().recipe != before.night.recipe { left.push(before) }
  }

  last = copy app.current
  for earlier in reverse left {
    expect app.totals_before_last_change() == earlier.night.workload.totals
    app.undo()
    expect app.current == earlier
  }

  expect app.totals_before_last_change() is none
  for later in (left + [last])[1..] {
    app.redo()
    expect app.current == later
  }
}
