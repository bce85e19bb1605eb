// What the main screen shows: the outline, the panels and the map. The tests of the keys are in
// interface/.
import ./interface/driver { app_for, changes, press, render, shows, tall, trends }
import ./keyboard { down }
import ./model
import ./recipe { Recipe, Source }
import ./samples {
  Scene, Sketch, branch, crop, forked, pyramid, quarters, recipe_of, sketched, small_source,
}
import ./step { Radius, Step, Window }

fn size_words(area: Area) -> Text { "{area.x.end - area.x.start}×{area.y.end - area.y.start}" }

fn area_words(area: Area) -> Text { "{size_words(area)} at {area.x.start},{area.y.start}" }

test "the screen shows each row's areas and costs, and the night's totals" {
  var app = app_for(forked())
  screen = press(edit app, [down, down])
  expect shows(screen, "│ Smooth radius 2 74×44 100×100 2.50 Mpx 60.0 kB")
  expect shows(screen, "Must read 74×44 at 8,8")
  expect shows(screen, "Receives 100×100 at 0,0 ") and shows(screen, "Needs 32.6% of that")
  expect shows(screen, "Gives 100×100 at 0,0")
  expect shows(screen, "Now 2.92 Mpx 60.0 kB") and shows(screen, "Products 26.5 kB in all")
}

test "the areas and amounts on the screen are the model's" (
  scene: Scene,
  sketches: List<Sketch>,
  choice: u8,
) {
  recipe = sketched(scene, sketches)
  (rows, workload) = (model.rows_of(recipe), model.workload_of(recipe))
  var app = app_for(recipe)
  screen = press(edit app, [down.repeat(choice % rows.size)], tall)

  // The title and the headings come first.
  for at, line in screen.lines()[2..2 + rows.size] {
    (row, cost) = (rows[at], workload.costs[at])
    areas = "{size_words(row.must_read)} {size_words(row.receives)}"
    expect shows(line, " {areas} {amounts.pixels(cost.work)} {amounts.bytes(cost.storage)}")
  }

  selected = rows[choice % rows.size]
  expect shows(screen, "Must read {area_words(selected.must_read)} ")
  expect shows(screen, "Receives {area_words(selected.receives)} ")
  expect shows(screen, "Gives {area_words(selected.gives)} ")

  totals = workload.totals
  expect shows(screen, "Now {amounts.pixels(totals.work)} {amounts.bytes(totals.peak_storage)}")
  expect shows(screen, "Products {amounts.bytes(totals.delivered)} in all")
}

// The areas are too large for the model here, so they're the night's own, which are proved.
test "at any size, every figure is shown in full" (
  saved: Source,
  source: Source,
  window: Window,
  radius: Radius,
  choice: u8,
) {
  columns = each(80, 110)
  (x, y) = (window.x % source.width, window.y % source.height)
  steps: List<Step> = [crop(x, y, window.width, window.height), :smooth(radius), :shrink(2)]
  var recipe = recipe_of([branch("A", 0, []), branch("B", 0, [])], saved)
  recipe.toggle_swap(:crop, :smooth)
  recipe.toggle_swap(:smooth, :shrink)
  var app = app_for(recipe)
  app.make(:set_source(source))
  for step in steps { app.make(:add_step(:below, step)) }
  app.select(choice % app.night().rows.size)
  screen = press(edit app, [], (columns, 24))

  workload = app.night().workload
  for at, stage in app.night().stages {
    areas = "{size_words(stage.must_read)} {size_words(stage.receives)}"
    cost = workload.costs[at]
    expect shows(screen, " {areas} {amounts.pixels(cost.work)} {amounts.bytes(cost.storage)}")
  }

  stage = app.stage()
  expect shows(screen, "Must read {area_words(stage.must_read)}")
  expect shows(screen, "Receives {area_words(stage.receives)}")
  expect shows(screen, "Gives {area_words(stage.gives)}")
  expect shows(screen, "Needs {amounts.percent(stage.must_read.pixels(), stage.receives.pixels())}")

  (work, peak) = changes(app.saved.workload.totals, workload.totals)
  expect shows(screen, "Since saved {work} {peak}")
  for preview in app.previews {
    (next_work, next_peak) = changes(workload.totals, preview.totals)
    expect shows(screen, "{preview.title} work {next_work}, peak {next_peak}")
  }
}

test "the outline shows sides of more than five digits" {
  source = Source { ..small_source, width: 250_000, height: 120_000 }
  var app = app_for(recipe_of([branch("A", 0, [])], source))
  expect shows(press(edit app, []), "◆ A 250000×120000 250000×120000 300 Gpx")
}

test "the last level of a pyramid can be read in the outline" {
  var app = app_for(pyramid(16))
  expect shows(press(edit app, [down.repeat(31)]), "◆ Level 15 1×1 1×1")
}

test "however deep a row is, the outline has room for a title of 20 characters" (
  levels: u8,
  choice: u16,
) {
  var app = app_for(pyramid(Int(levels) + 1))
  app.select(Int(choice) % app.night().rows.size)
  if app.stage().row.item is :product(_) { app.make(:rename_product("Eighteen character")) }

  areas = "{size_words(app.stage().must_read)} {size_words(app.stage().receives)}"
  expect shows(press(edit app, []), "{app.stage().row.item.title()} {areas}")
}

test "yellow marks spare pixels, a quarter or more of the work, and the peak" {
  // The rows read 10,000, 10,000, 10,000, 5,000 and 5,000 pixels.
  night =
    Night.of(recipe_of([branch("A", 0, [:calibrate(90), :calibrate(95), crop(0, 0, 100, 50)])]))
  (column, expected) = each(
    (Column.receives, [true, true, true, true, false]),
    (Column.work, [true, true, true, false, false]),
    (Column.storage, [false, true, true, false, false]),
  )
  expect List.filled_by(5, at => cell(night, at, column)[0].style.color is :yellow) == expected
}

test "the panel says how much is needed of an image that has been cropped" {
  steps = [crop(1000, 1000, 10_000, 10_000), crop(2000, 2000, 5000, 5000)]
  recipe = recipe_of([branch("A", 0, copy steps), branch("B", 1, copy steps[..1])], Source {
    ..small_source,
    width: 12_000,
    height: 12_000,
  })

  var app = app_for(recipe)
  screen = press(edit app, [down, down])
  expect shows(screen, "Receives 10000×10000 at 1000,1000") and shows(screen, "Needs 25% of that")
}

test "a wide screen has a map of the selected row" {
  var app = app_for(forked())
  expect not press(edit app, [], (109, 24)).contains("cut off")
  expect press(edit app, [], (110, 24)).contains("████████")

  port = press(edit app, [down.repeat(4)], (110, 25))
  expect port.count(" ·█████············ ") == 3 and not port.contains("▒▒")
}

test "the totals are compared with those before the last change, and with the saved ones" {
  var app = app_for(forked())
  _ = press(edit app, [down, "m"])
  merged = copy app.night().recipe
  screen = press(edit app, [down, "x"])

  (last, saved) = (trends(merged, app.night().recipe), trends(forked(), app.night().recipe))
  expect last != saved
  expect shows(screen, "Last change {last.0} {last.1}")
  expect shows(screen, "Since saved {saved.0} {saved.1}") and screen.contains("unsaved")

  app.mark_saved()
  expect not press(edit app, []).contains("Since saved") and not app.has_unsaved_changes()
  expect press(edit app, ["u"]).contains("unsaved")
}

test "a huge rise in the work leaves room for the change in the peak" {
  var app = app_for(Recipe.new())
  expect shows(press(edit app, ["a2300\r"]), "Last change ▲ 181k× ▲ 100%")
}

test "the panel shows any limit, and by how much the peak is over it" {
  var app = app_for(quarters())
  screen = press(edit app, [])
  expect shows(screen, "Now 514 Mpx 9.00 MB") and not screen.contains("Limit")

  over = press(edit app, ["l8\r"])
  expect shows(over, "Limit 8.00 MB") and shows(over, "over by 1.00 MB")
  expect shows(over, "Since saved same same") and shows(over, "Products 5.00 MB in all")

  // The peak is 9,000,000 bytes exactly.
  (typed, shown) = each(("9", "9.00 MB"), ("1000000000", "1.00 PB"))
  fitting = press(edit app, ["l{typed}\r"])
  expect shows(fitting, "Limit {shown}") and not fitting.contains("over by")
  expect not press(edit app, ["l0\r"]).contains("Limit")
}

test "the hints at the bottom take one line of 80 columns" {
  var app = app_for(forked())
  hints = press(edit app, []).lines()[23]
  expect hints.starts_with("? keys") and hints.ends_with("q quit")
}

test "a screen of any size can be drawn" (columns: u8, rows: u8) {
  var app = app_for(forked()), session = ui.Session.new((Int(columns), Int(rows)))
  _ = render(edit session, edit app)
}
