import ./change { Version }
import ./interface/driver { app_for, changes, press, render, shows, tall, trends }
import ./keyboard { delete, down, end, escape, home, right, shift_down, shift_up, up }
import ./model
import ./recipe { Recipe, Source }
import ./samples {
  Scene, Sketch, branch, coast, crop, forked, pyramid, quarters, recipe_of, sketched, small_source,
}
import ./step { Radius, Step, Window }

test "the screen shows each row's areas and costs, and the night's totals" {
  var app = app_for(forked())
  screen = press(edit app, [down, down])
  expect shows(screen, "│ Smooth radius 2 74×44 100×100 2.50 Mpx 60.0 kB")
  expect shows(screen, "Must read 74×44 at 8,8")
  expect shows(screen, "Receives 100×100 at 0,0 ") and shows(screen, "Needs 32.6% of that")
  expect shows(screen, "Gives 100×100 at 0,0")
  expect shows(screen, "Now 2.92 Mpx 60.0 kB") and shows(screen, "Products 26.5 kB in all")
}

test "the outline shows sides of more than five digits" {
  source = Source { ..small_source, width: 250_000, height: 120_000 }
  var app = app_for(recipe_of([branch("A", 0, [])], source))
  expect shows(press(edit app, []), "◆ A 250000×120000 250000×120000 300 Gpx")
}

test "the panel says how much is needed of an image that has been cropped" {
  steps = [crop(1000, 1000, 10_000, 10_000), crop(2000, 2000, 5000, 5000)]
  recipe = recipe_of([branch("A", 0, copy steps), branch("B", 1, copy steps[..1])], Source {
    ..small_source,
    width: 12_000,
    height: 12_000,
  })

  var app = app_for(recipe)
  screen = press(edit app, [down, down])
  expect shows(screen, "Receives 10000×10000 at 1000,1000") and shows(screen, "Needs 25% of that")
}

test "a huge rise in the work leaves room for the change in the peak" {
  var app = app_for(Recipe.new())
  expect shows(press(edit app, ["a2300\r"]), "Last change ▲ 181k× ▲ 100%")
}

test "the last level of a pyramid can be read in the outline" {
  var app = app_for(pyramid(16))
  expect shows(press(edit app, [down.repeat(31)]), "◆ Level 15 1×1 1×1")
}

test "however deep a row is, the outline has room for a title of 20 characters" (
  levels: u8,
  choice: u16,
) {
  var app = app_for(pyramid(Int(levels) + 1))
  app.select(Int(choice) % app.night().rows.size)
  if app.stage().row.item is :product(_) { app.make(:rename_product("Eighteen character")) }

  areas = "{size_words(app.stage().must_read)} {size_words(app.stage().receives)}"
  expect shows(press(edit app, []), "{app.stage().row.item.title()} {areas}")
}

fn size_words(area: Area) -> Text { "{area.x.end - area.x.start}×{area.y.end - area.y.start}" }

fn area_words(area: Area) -> Text { "{size_words(area)} at {area.x.start},{area.y.start}" }

test "the areas and amounts on the screen are the model's" (
  scene: Scene,
  sketches: List<Sketch>,
  choice: u8,
) {
  recipe = sketched(scene, sketches)
  (rows, workload) = (model.rows_of(recipe), model.workload_of(recipe))
  var app = app_for(recipe)
  screen = press(edit app, [down.repeat(choice % rows.size)], tall)

  // The title and the headings come first.
  for at, line in screen.lines()[2..2 + rows.size] {
    (row, cost) = (rows[at], workload.costs[at])
    areas = "{size_words(row.must_read)} {size_words(row.receives)}"
    expect shows(line, " {areas} {amounts.pixels(cost.work)} {amounts.bytes(cost.storage)}")
  }

  selected = rows[choice % rows.size]
  expect shows(screen, "Must read {area_words(selected.must_read)} ")
  expect shows(screen, "Receives {area_words(selected.receives)} ")
  expect shows(screen, "Gives {area_words(selected.gives)} ")

  totals = workload.totals
  expect shows(screen, "Now {amounts.pixels(totals.work)} {amounts.bytes(totals.peak_storage)}")
  expect shows(screen, "Products {amounts.bytes(totals.delivered)} in all")
}

// The areas are too large for the model here, so they're the night's own, which are proved.
test "at any size, every figure is shown in full" (
  saved: Source,
  source: Source,
  window: Window,
  radius: Radius,
  choice: u8,
) {
  columns = each(80, 110)
  (x, y) = (window.x % source.width, window.y % source.height)
  steps: List<Step> = [crop(x, y, window.width, window.height), :smooth(radius), :shrink(2)]
  var recipe = recipe_of([branch("A", 0, []), branch("B", 0, [])], saved)
  recipe.toggle_swap(:crop, :smooth)
  recipe.toggle_swap(:smooth, :shrink)
  var app = app_for(recipe)
  app.make(:set_source(source))
  for step in steps { app.make(:add_step(:below, step)) }
  app.select(choice % app.night().rows.size)
  screen = press(edit app, [], (columns, 24))

  workload = app.night().workload
  for at, stage in app.night().stages {
    areas = "{size_words(stage.must_read)} {size_words(stage.receives)}"
    cost = workload.costs[at]
    expect shows(screen, " {areas} {amounts.pixels(cost.work)} {amounts.bytes(cost.storage)}")
  }

  stage = app.stage()
  expect shows(screen, "Must read {area_words(stage.must_read)}")
  expect shows(screen, "Receives {area_words(stage.receives)}")
  expect shows(screen, "Gives {area_words(stage.gives)}")
  expect shows(screen, "Needs {amounts.percent(stage.must_read.pixels(), stage.receives.pixels())}")

  (work, peak) = changes(app.saved.workload.totals, workload.totals)
  expect shows(screen, "Since saved {work} {peak}")
  for preview in app.previews {
    (next_work, next_peak) = changes(workload.totals, preview.totals)
    expect shows(screen, "{preview.title} work {next_work}, peak {next_peak}")
  }
}

test "a key is previewed just when it would work, and then does what the preview said" (
  scene: Scene,
  sketches: List<Sketch>,
  choice: u8,
) {
  (key, title) = each(("K", "K up"), ("J", "J down"), ("p", "p unshare"), ("m", "m merge"))
  recipe = samples.all_declared(sketched(scene, sketches))
  var app = app_for(recipe)
  before = press(edit app, [down.repeat(choice % app.night().rows.size)], tall)
  var after = press(edit app, [key], tall)
  if app.dialog is some(:merge(_)) { after = press(edit app, ["\r"], tall) }

  if after.contains("Not changed") {
    expect not shows(before, "{title} work")
    expect app.night().recipe == recipe
  } else {
    (work, peak) = trends(recipe, app.night().recipe)
    expect shows(before, "{title} work {work}, peak {peak}")
  }
}

test "the totals are compared with those before the last change, and with the saved ones" {
  var app = app_for(forked())
  _ = press(edit app, [down, "m"])
  merged = copy app.night().recipe
  screen = press(edit app, [down, "x"])

  (last, saved) = (trends(merged, app.night().recipe), trends(forked(), app.night().recipe))
  expect last != saved
  expect shows(screen, "Last change {last.0} {last.1}")
  expect shows(screen, "Since saved {saved.0} {saved.1}") and screen.contains("unsaved")

  app.mark_saved()
  expect not press(edit app, []).contains("Since saved") and not app.has_unsaved_changes()
  expect press(edit app, ["u"]).contains("unsaved")
}

// With Map first, the peak is at its shrink: two whole images and 25×25 pixels, or 41,250 bytes.
test "running a branch later changes the peak, and that can be undone and redone" {
  var app = app_for(forked())
  screen = press(edit app, [down, "]"])
  expect shows(screen, "Last change same ▼ 31.3%") and app.current.selected == 4
  expect shows(press(edit app, ["]"]), "Not changed: no branch beside this one runs after it.")

  expect shows(press(edit app, ["uu"]), "There's nothing to undo.")
  expect app.night().recipe == forked() and app.current.selected == 1
  expect shows(press(edit app, ["r"]), "Now 2.92 Mpx 41.3 kB")
}

test "[ takes back what ] did" {
  var app = app_for(forked())
  expect shows(press(edit app, [down, "]["]), "Now 2.92 Mpx 60.0 kB")
  expect app.night().recipe == forked() and not app.has_unsaved_changes()
}

test "what's redone can be undone again, and a form that changed nothing isn't a step to undo" {
  var app = app_for(forked())
  _ = press(edit app, [down, "]ur", "e\r", "u"])
  expect app.night().recipe == forked()
}

test "yellow marks spare pixels, a quarter or more of the work, and the peak" {
  // The rows read 10,000, 10,000, 10,000, 5,000 and 5,000 pixels.
  night =
    Night.of(recipe_of([branch("A", 0, [:calibrate(90), :calibrate(95), crop(0, 0, 100, 50)])]))
  (column, expected) = each(
    (Column.receives, [true, true, true, true, false]),
    (Column.work, [true, true, true, false, false]),
    (Column.storage, [false, true, true, false, false]),
  )
  expect List.filled_by(5, at => cell(night, at, column)[0].style.color is :yellow) == expected
}

test "a wide screen has a map of the selected row" {
  var app = app_for(forked())
  expect not press(edit app, [], (109, 24)).contains("cut off")
  expect press(edit app, [], (110, 24)).contains("████████")

  port = press(edit app, [down.repeat(4)], (110, 25))
  expect port.count(" ·█████············ ") == 3 and not port.contains("▒▒")
}

test "a new change leaves nothing to redo" {
  var app = app_for(forked())
  expect shows(press(edit app, [down, "]u]r"]), "There's nothing to redo.")
}

test "matching steps are marked, and a merge is previewed before it's made" {
  var app = app_for(forked())
  screen = press(edit app, [down])
  expect shows(screen, "├ ≡ Calibrate 105%") and shows(screen, "└ ≡ Calibrate 105%")
  expect shows(screen, "m merge work ▼ 3.4%, peak ▼ 32%")

  merged = press(edit app, ["m"])
  expect shows(merged, "Last change ▼ 3.4% ▼ 32%") and not merged.contains("≡")
  expect shows(press(edit app, ["m"]), "Not changed: no sibling matches this row")

  expect shows(press(edit app, [down]), "p unshare work ▲ 3.5%")
  _ = press(edit app, ["p"])
  expect app.night().recipe == forked()
}

test "Shift with an arrow, Enter and Delete do the same as K, J, e and x" {
  (key, letter) = each((shift_up, "K"), (shift_down, "J"), ("\r3\r", "e3\r"), (delete, "x"))
  var recipe = recipe_of([branch("A", 0, [:shrink(2), :smooth(2), :shrink(3)])])
  recipe.toggle_swap(:smooth, :shrink)
  var by_key = app_for(recipe), by_letter = app_for(recipe)
  _ = press(edit by_key, [down, down, key])
  _ = press(edit by_letter, [down, down, letter])
  expect by_key.night().recipe == by_letter.night().recipe and by_key.has_unsaved_changes()
}

test "a crop moves up once that's declared safe, and the work falls" {
  var app = app_for(recipe_of([branch("A", 0, [:smooth(2), crop(10, 10, 20, 20)])]))
  refused = press(edit app, [down, down, "K"])
  expect shows(refused, "smooth and crop aren't declared safe")
    and not refused.contains("K up work")

  expect shows(press(edit app, ["d", right, " "]), "Crop · safe · · ·")
  expect shows(press(edit app, [escape]), "K up work ▼ 92%, peak ▼ 47.1%")

  moved = press(edit app, ["K"])
  expect shows(moved, "Smooth radius 2 24×24 24×24") and shows(moved, "Last change ▼ 92% ▼ 47.1%")
  expect shows(press(edit app, ["J"]), "Smooth radius 2 24×24 100×100")
}

test "a product is the same whichever of two shrinks comes first, though what's read isn't" {
  recipe = recipe_of(
    [branch("Tile", 0, [crop(2005, 2005, 1000, 1000), :shrink(2), :shrink(2.5)])],
    coast().source,
  )
  var app = app_for(samples.declaring(recipe, [(:shrink, :shrink)]))
  (keys, source_reads) = each(("", "1002×1002 at 2004,2004"), ("K", "1000×1000 at 2005,2005"))
  screen = press(edit app, [end, up, keys, end])
  expect shows(screen, "Gives 200×200 at 401,401") and shows(screen, "Products 76.8 MB in all")
  expect shows(press(edit app, [home]), "Must read {source_reads}")
}

test "the panel shows any limit, and by how much the peak is over it" {
  var app = app_for(quarters())
  screen = press(edit app, [])
  expect shows(screen, "Now 514 Mpx 9.00 MB") and not screen.contains("Limit")

  over = press(edit app, ["l8\r"])
  expect shows(over, "Limit 8.00 MB") and shows(over, "over by 1.00 MB")
  expect shows(over, "Since saved same same") and shows(over, "Products 5.00 MB in all")

  // The peak is 9,000,000 bytes exactly.
  (typed, shown) = each(("9", "9.00 MB"), ("1000000000", "1.00 PB"))
  fitting = press(edit app, ["l{typed}\r"])
  expect shows(fitting, "Limit {shown}") and not fitting.contains("over by")
  expect not press(edit app, ["l0\r"]).contains("Limit")
}

test "a change of the limit is unsaved, and can be undone" {
  var app = app_for(quarters())
  expect press(edit app, [down, "l8\r", "l\r"]).contains("unsaved") and app.current.selected == 1
  expect not press(edit app, ["u"]).contains("unsaved") and app.night().recipe == quarters()
  expect shows(press(edit app, ["r"]), "Limit 8.00 MB")
}

test "the hints at the bottom take one line of 80 columns" {
  var app = app_for(forked())
  hints = press(edit app, []).lines()[23]
  expect hints.starts_with("? keys") and hints.ends_with("q quit")
}

test "x removes a step or a product, but not the source" {
  var app = app_for(forked())
  expect shows(press(edit app, ["x"]), "the source can't be removed")
  expect not press(edit app, [down, down, "x"]).contains("Smooth")
  expect not press(edit app, [down, "x"]).contains("Port")
}

// Keys that are pressed at random: the shortcuts, the arrows, and digits for the forms.
const keys_to_try: [Str] = [
  down,
  down,
  down,
  up,
  right,
  escape,
  "\r",
  "\r",
  "\t",
  " ",
  "K",
  "J",
  "d",
  "m",
  "p",
  "[",
  "]",
  "l",
  "o",
  "*",
  "a",
  "i",
  "n",
  "e",
  "x",
  "u",
  "r",
  "0",
  "1",
  "2",
  "3",
  "4",
  "5",
]

test "whatever is pressed, undo leads back to the start" (choices: List<u8>) {
  var app = app_for(forked())
  _ = press(edit app, choices.first_items(60).map(choice => keys_to_try[choice % keys_to_try.size]))
  while app.totals_before_last_change() is not none { app.undo() }
  expect app.night().recipe == forked()
}

test "undo and redo bring back each night just as it was left, with its selected row" (
  choices: List<u8>,
) {
  var app = app_for(samples.all_declared(forked())), left = List<Version>()
  for choice in choices.first_items(40) {
    (before, key) = (copy app.current, keys_to_try[choice % keys_to_try.size])
    if key is "u" | "r" { continue }
    _ = press(edit app, [key])
    if app.night().recipe != before.night.recipe { left.push(before) }
  }

  last = copy app.current
  for earlier in reverse left {
    expect app.totals_before_last_change() == earlier.night.workload.totals
    app.undo()
    expect app.current == earlier
  }

  expect app.totals_before_last_change() is none
  for later in (left + [last])[1..] {
    app.redo()
    expect app.current == later
  }
}

test "a screen of any size can be drawn" (columns: u8, rows: u8) {
  var app = app_for(forked()), session = ui.Session.new((Int(columns), Int(rows)))
  _ = render(edit session, edit app)
}
