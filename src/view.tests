import ./change { Version }
import ./interface/driver { app_for, changes, press, render, shows, tall, trends }
import ./keyboard { backspace, delete, down, end, escape, home, right, shift_down, shift_up, up }
import ./model
import ./recipe { Recipe, Source }
import ./samples {
  Scene, Sketch, branch, coast, crop, forked, pyramid, quarters, recipe_of, sketched, small_source,
}
import ./step { Kind, Radius, Step, Window }

test "the screen shows each row's areas and costs, and the night's totals" {
  var app = app_for(forked())
  screen = press(edit app, [down, down])
  expect shows(screen, "│ Smooth radius 2 74×44 100×100 2.50 Mpx 60.0 kB")
  expect shows(screen, "Must read 74×44 at 8,8")
  expect shows(screen, "Receives 100×100 at 0,0 ") and shows(screen, "Needs 32.6% of that")
  expect shows(screen, "Gives 100×100 at 0,0")
  expect shows(screen, "Now 2.92 Mpx 60.0 kB") and shows(screen, "Products 26.5 kB in all")
}

test "the outline shows sides of more than five digits" {
  source = Source { ..small_source, width: 250_000, height: 120_000 }
  var app = app_for(recipe_of([branch("A", 0, [])], source))
  expect shows(press(edit app, []), "◆ A 250000×120000 250000×120000 300 Gpx")
}

test "the panel says how much is needed of an image that has been cropped" {
  steps = [crop(1000, 1000, 10_000, 10_000), crop(2000, 2000, 5000, 5000)]
  recipe = recipe_of([branch("A", 0, copy steps), branch("B", 1, copy steps[..1])], Source {
    ..small_source,
    width: 12_000,
    height: 12_000,
  })

  var app = app_for(recipe)
  screen = press(edit app, [down, down])
  expect shows(screen, "Receives 10000×10000 at 1000,1000") and shows(screen, "Needs 25% of that")
}

test "a huge rise in the work leaves room for the change in the peak" {
  var app = app_for(Recipe.new())
  expect shows(press(edit app, ["a2300\r"]), "Last change ▲ 181k× ▲ 100%")
}

test "the last level of a pyramid can be read in the outline" {
  var app = app_for(pyramid(16))
  expect shows(press(edit app, [down.repeat(31)]), "◆ Level 15 1×1 1×1")
}

test "however deep a row is, the outline has room for a title of 20 characters" (
  levels: u8,
  choice: u16,
) {
  var app = app_for(pyramid(Int(levels) + 1))
  app.select(Int(choice) % app.night().rows.size)
  if app.stage().row.item is :product(_) { app.make(:rename_product("Eighteen character")) }

  areas = "{size_words(app.stage().must_read)} {size_words(app.stage().receives)}"
  expect shows(press(edit app, []), "{app.stage().row.item.title()} {areas}")
}

fn size_words(area: Area) -> Text { "{area.x.end - area.x.start}×{area.y.end - area.y.start}" }

fn area_words(area: Area) -> Text { "{size_words(area)} at {area.x.start},{area.y.start}" }

test "the areas and amounts on the screen are the model's" (
  scene: Scene,
  sketches: List<Sketch>,
  choice: u8,
) {
  recipe = sketched(scene, sketches)
  (rows, workload) = (model.rows_of(recipe), model.workload_of(recipe))
  var app = app_for(recipe)
  screen = press(edit app, [down.repeat(choice % rows.size)], tall)

  // The title and the headings come first.
  for at, line in screen.lines()[2..2 + rows.size] {
    (row, cost) = (rows[at], workload.costs[at])
    areas = "{size_words(row.must_read)} {size_words(row.receives)}"
    expect shows(line, " {areas} {amounts.pixels(cost.work)} {amounts.bytes(cost.storage)}")
  }

  selected = rows[choice % rows.size]
  expect shows(screen, "Must read {area_words(selected.must_read)} ")
  expect shows(screen, "Receives {area_words(selected.receives)} ")
  expect shows(screen, "Gives {area_words(selected.gives)} ")

  totals = workload.totals
  expect shows(screen, "Now {amounts.pixels(totals.work)} {amounts.bytes(totals.peak_storage)}")
  expect shows(screen, "Products {amounts.bytes(totals.delivered)} in all")
}

// The areas are too large for the model here, so they're the night's own, which are proved.
test "at any size, every figure is shown in full" (
  saved: Source,
  source: Source,
  window: Window,
  radius: Radius,
  choice: u8,
) {
  columns = each(80, 110)
  (x, y) = (window.x % source.width, window.y % source.height)
  steps: List<Step> = [crop(x, y, window.width, window.height), :smooth(radius), :shrink(2)]
  var recipe = recipe_of([branch("A", 0, []), branch("B", 0, [])], saved)
  recipe.toggle_swap(:crop, :smooth)
  recipe.toggle_swap(:smooth, :shrink)
  var app = app_for(recipe)
  app.make(:set_source(source))
  for step in steps { app.make(:add_step(:below, step)) }
  app.select(choice % app.night().rows.size)
  screen = press(edit app, [], (columns, 24))

  workload = app.night().workload
  for at, stage in app.night().stages {
    areas = "{size_words(stage.must_read)} {size_words(stage.receives)}"
    cost = workload.costs[at]
    expect shows(screen, " {areas} {amounts.pixels(cost.work)} {amounts.bytes(cost.storage)}")
  }

  stage = app.stage()
  expect shows(screen, "Must read {area_words(stage.must_read)}")
  expect shows(screen, "Receives {area_words(stage.receives)}")
  expect shows(screen, "Gives {area_words(stage.gives)}")
  expect shows(screen, "Needs {amounts.percent(stage.must_read.pixels(), stage.receives.pixels())}")

  (work, peak) = changes(app.saved.workload.totals, workload.totals)
  expect shows(screen, "Since saved {work} {peak}")
  for preview in app.previews {
    (next_work, next_peak) = changes(workload.totals, preview.totals)
    expect shows(screen, "{preview.title} work {next_work}, peak {next_peak}")
  }
}

test "a key is previewed just when it would work, and then does what the preview said" (
  scene: Scene,
  sketches: List<Sketch>,
  choice: u8,
) {
  (key, title) = each(("K", "K up"), ("J", "J down"), ("p", "p unshare"), ("m", "m merge"))
  recipe = samples.all_declared(sketched(scene, sketches))
  var app = app_for(recipe)
  before = press(edit app, [down.repeat(choice % app.night().rows.size)], tall)
  var after = press(edit app, [key], tall)
  if app.dialog is some(:merge(_)) { after = press(edit app, ["\r"], tall) }

  if after.contains("Not changed") {
    expect not shows(before, "{title} work")
    expect app.night().recipe == recipe
  } else {
    (work, peak) = trends(recipe, app.night().recipe)
    expect shows(before, "{title} work {work}, peak {peak}")
  }
}

test "the totals are compared with those before the last change, and with the saved ones" {
  var app = app_for(forked())
  _ = press(edit app, [down, "m"])
  merged = copy app.night().recipe
  screen = press(edit app, [down, "x"])

  (last, saved) = (trends(merged, app.night().recipe), trends(forked(), app.night().recipe))
  expect last != saved
  expect shows(screen, "Last change {last.0} {last.1}")
  expect shows(screen, "Since saved {saved.0} {saved.1}") and screen.contains("unsaved")

  app.mark_saved()
  expect not press(edit app, []).contains("Since saved") and not app.has_unsaved_changes()
  expect press(edit app, ["u"]).contains("unsaved")
}

// With Map first, the peak is at its shrink: two whole images and 25×25 pixels, or 41,250 bytes.
test "running a branch later changes the peak, and that can be undone and redone" {
  var app = app_for(forked())
  screen = press(edit app, [down, "]"])
  expect shows(screen, "Last change same ▼ 31.3%") and app.current.selected == 4
  expect shows(press(edit app, ["]"]), "Not changed: no branch beside this one runs after it.")

  expect shows(press(edit app, ["uu"]), "There's nothing to undo.")
  expect app.night().recipe == forked() and app.current.selected == 1
  expect shows(press(edit app, ["r"]), "Now 2.92 Mpx 41.3 kB")
}

test "[ takes back what ] did" {
  var app = app_for(forked())
  expect shows(press(edit app, [down, "]["]), "Now 2.92 Mpx 60.0 kB")
  expect app.night().recipe == forked() and not app.has_unsaved_changes()
}

test "what's redone can be undone again, and a form that changed nothing isn't a step to undo" {
  var app = app_for(forked())
  _ = press(edit app, [down, "]ur", "e\r", "u"])
  expect app.night().recipe == forked()
}

test "yellow marks spare pixels, a quarter or more of the work, and the peak" {
  // The rows read 10,000, 10,000, 10,000, 5,000 and 5,000 pixels.
  night =
    Night.of(recipe_of([branch("A", 0, [:calibrate(90), :calibrate(95), crop(0, 0, 100, 50)])]))
  (column, expected) = each(
    (Column.receives, [true, true, true, true, false]),
    (Column.work, [true, true, true, false, false]),
    (Column.storage, [false, true, true, false, false]),
  )
  expect List.filled_by(5, at => cell(night, at, column)[0].style.color is :yellow) == expected
}

test "a wide screen has a map of the selected row" {
  var app = app_for(forked())
  expect not press(edit app, [], (109, 24)).contains("cut off")
  expect press(edit app, [], (110, 24)).contains("████████")

  port = press(edit app, [down.repeat(4)], (110, 25))
  expect port.count(" ·█████············ ") == 3 and not port.contains("▒▒")
}

test "a new change leaves nothing to redo" {
  var app = app_for(forked())
  expect shows(press(edit app, [down, "]u]r"]), "There's nothing to redo.")
}

test "matching steps are marked, and a merge is previewed before it's made" {
  var app = app_for(forked())
  screen = press(edit app, [down])
  expect shows(screen, "├ ≡ Calibrate 105%") and shows(screen, "└ ≡ Calibrate 105%")
  expect shows(screen, "m merge work ▼ 3.4%, peak ▼ 32%")

  merged = press(edit app, ["m"])
  expect shows(merged, "Last change ▼ 3.4% ▼ 32%") and not merged.contains("≡")
  expect shows(press(edit app, ["m"]), "Not changed: no sibling matches this row")

  expect shows(press(edit app, [down]), "p unshare work ▲ 3.5%")
  _ = press(edit app, ["p"])
  expect app.night().recipe == forked()
}

test "with several matches, a dialog asks which to merge with" {
  recipe = recipe_of(["A", "B", "C"].map(name => branch(name, 0, [:smooth(1)])))
  var app = app_for(recipe)
  _ = press(edit app, [down, "m", escape])
  expect app.night().recipe == recipe and app.dialog is none

  _ = press(edit app, ["m", down, "\r"])
  expect app.night().recipe.branches.map(each_branch => each_branch.product.name) == ["A", "C", "B"]
  expect app.night().recipe.branches[1].shared == 1 and app.dialog is none
}

test "the merge dialog names each match, and previews the one that's chosen" {
  recipe = recipe_of([
    branch("Port", 0, [crop(0, 0, 50, 50), crop(0, 0, 10, 10)]),
    branch("Farm", 0, [crop(0, 0, 50, 50), crop(40, 40, 10, 10)]),
    branch("Town", 0, [crop(0, 0, 50, 50), crop(0, 0, 10, 10)]),
  ])
  var app = app_for(recipe)
  choice = each(0, 1)
  screen = press(edit app, [down, "m", down.repeat(choice)])
  expect shows(screen, "│ Farm │") and shows(screen, "│ Town │") and not shows(screen, "│ Port │")

  _ = press(edit app, ["\r"])
  expect app.night().recipe.branches[1].product.name == ["Farm", "Town"][choice]
  (work, peak) = trends(recipe, app.night().recipe)
  expect shows(screen, "│ work {work}, peak {peak} │")
}

test "the merge dialog gives a position just for a name that's on several products" {
  // The first Port isn't offered, and the two Farms are offered as one.
  recipe = recipe_of([
    branch("Port", 0, [:smooth(2)]),
    branch("A", 0, [:smooth(1)]),
    branch("Farm", 0, [:smooth(1)]),
    branch("Farm", 1, [:smooth(1)]),
    branch("Port", 0, [:smooth(1)]),
    branch("port", 0, [:smooth(1)]),
  ])
  var app = app_for(recipe)
  screen = press(edit app, [down.repeat(3), "m"])
  expect shows(screen, each("│ Farm (product 3) │", "│ Port (product 5) │", "│ port │"))
}

test "a name of any length leaves room for its position in the merge dialog" {
  name = each("Port", "港").repeat(each(1, 13, 14, 27, 100))
  var app = app_for(recipe_of(List.filled(3, branch(name, 0, [:smooth(1)]))))
  screen = press(edit app, [down, "m"])
  expect shows(screen, " (product 2) │") and shows(screen, " (product 3) │")
}

test "each cell of the grid declares the pair of its row and column, and no other" {
  (row, column) = (each(0..Kind.all.size), each(0..Kind.all.size))
  var app = app_for(forked())
  screen = press(edit app, ["d", down.repeat(row) + right.repeat(column), " "])
  expect shows(screen, "Crop Smooth Sharpen Shrink Calibrate")
  for i, a in Kind.all {
    var marks = List<Str>()
    for j, b in Kind.all {
      is_chosen = (i, j) == (row, column) or (j, i) == (row, column)
      expect app.night().recipe.is_safe_to_swap(a, b) == is_chosen
      marks.push(if is_chosen { "safe" } else { "·" })
    }

    expect shows(screen, "{a.title} {marks.join(" ")}")
  }

  _ = press(edit app, ["\r"])
  expect app.night().recipe == forked()
}

test "withdrawing a swap and declaring it again leaves nothing to save" {
  var recipe = forked()
  recipe.toggle_swap(:crop, :smooth)
  recipe.toggle_swap(:crop, :shrink)
  var app = app_for(recipe)
  expect not press(edit app, ["d", right, "  ", escape]).contains("unsaved")
}

test "Shift with an arrow, Enter and Delete do the same as K, J, e and x" {
  (key, letter) = each((shift_up, "K"), (shift_down, "J"), ("\r3\r", "e3\r"), (delete, "x"))
  var recipe = recipe_of([branch("A", 0, [:shrink(2), :smooth(2), :shrink(3)])])
  recipe.toggle_swap(:smooth, :shrink)
  var by_key = app_for(recipe), by_letter = app_for(recipe)
  _ = press(edit by_key, [down, down, key])
  _ = press(edit by_letter, [down, down, letter])
  expect by_key.night().recipe == by_letter.night().recipe and by_key.has_unsaved_changes()
}

test "a crop moves up once that's declared safe, and the work falls" {
  var app = app_for(recipe_of([branch("A", 0, [:smooth(2), crop(10, 10, 20, 20)])]))
  refused = press(edit app, [down, down, "K"])
  expect shows(refused, "smooth and crop aren't declared safe")
    and not refused.contains("K up work")

  expect shows(press(edit app, ["d", right, " "]), "Crop · safe · · ·")
  expect shows(press(edit app, [escape]), "K up work ▼ 92%, peak ▼ 47.1%")

  moved = press(edit app, ["K"])
  expect shows(moved, "Smooth radius 2 24×24 24×24") and shows(moved, "Last change ▼ 92% ▼ 47.1%")
  expect shows(press(edit app, ["J"]), "Smooth radius 2 24×24 100×100")
}

test "a product is the same whichever of two shrinks comes first, though what's read isn't" {
  recipe = recipe_of(
    [branch("Tile", 0, [crop(2005, 2005, 1000, 1000), :shrink(2), :shrink(2.5)])],
    coast().source,
  )
  var app = app_for(samples.declaring(recipe, [(:shrink, :shrink)]))
  (keys, source_reads) = each(("", "1002×1002 at 2004,2004"), ("K", "1000×1000 at 2005,2005"))
  screen = press(edit app, [end, up, keys, end])
  expect shows(screen, "Gives 200×200 at 401,401") and shows(screen, "Products 76.8 MB in all")
  expect shows(press(edit app, [home]), "Must read {source_reads}")
}

test "a recipe is built from nothing" {
  var app = app_for(Recipe.new())
  _ = press(edit app, ["e100\t100\t2\t10\r", "a5105\r", "a2\r", "a110\t10\t20\t20\r"])
  _ = press(edit app, [down, "ePort\r", up, up, "nFarm\r", "a150\t40\t30\t10\r"])
  _ = press(edit app, [home, "nMap\r", "i44\r", "i5105\r"])
  expect app.night().recipe == forked()
}

fn names(app: App) -> List<Text> {
  app.night().recipe.branches.map(each_branch => "{each_branch.product.name}")
}

test "after a product is removed, the next one isn't given a name that's taken" {
  var app = app_for(Recipe.new())
  _ = press(edit app, ["n\r", "n\r", home, down, "x", "n\r"])
  expect names(app) == ["Product 2", "Product 3", "Product 4"]
}

test "a suggested name is never another product's" (numbers: List<u8>) {
  taken: List<Text> = ["A"] + numbers.map(number => "Product {number % 12}")
  var app = app_for(recipe_of(taken.map(name => branch(name, 0, []))))
  _ = press(edit app, ["n\r"])
  expect names(app)[..taken.size] == taken and not taken.has(names(app)[taken.size])
}

const name_is_taken = "Not changed: another product has that name."

test "a new product can't have another's name, though it may differ just in case" {
  var app = app_for(coast())
  screen = press(edit app, ["nHarbor\r"])
  expect shows(screen, name_is_taken) and shows(screen, "New product")
  expect not app.has_unsaved_changes()

  _ = press(edit app, [escape, "nharbor\r"])
  expect names(app) == ["Harbor", "Farmland", "Overview", "harbor"]
}

test "a product can't be given another's name until that one is removed" {
  var app = app_for(coast())
  expect shows(press(edit app, [down.repeat(9), "e Harbor \r"]), name_is_taken)
  expect app.dialog is some(:form(_)) and app.night().recipe == coast()

  _ = press(edit app, [escape, up.repeat(5), "x", down.repeat(5), "e Harbor \r"])
  expect names(app) == ["Harbor", "Overview"] and app.dialog is none

  _ = press(edit app, ["uu"])
  expect app.night().recipe == coast()
}

// There are few, so that they often match.
const names_to_try: [Str] = ["Port", "port", "Port 2", "Farm"]

test "a typed name is refused just when it's another product's, and not this one's too" (
  others: List<u8>,
  own: u8,
  choice: u8,
) {
  (key, padding) = (each("n", "e"), each("", " "))
  before = (others.first_items(4) + [own]).map(at => "{names_to_try[at % names_to_try.size]}")
  name = names_to_try[choice % names_to_try.size]
  var app = app_for(recipe_of(before.map(each_name => branch(each_name, 0, []))))
  screen = press(edit app, [down.repeat(before.size), "{key}{padding}{name}{padding}\r"])

  is_refused = before.has(name) and not (key == "e" and before[before.size - 1] == name)
  kept = if key == "e" { before[..before.size - 1] } else { before[..] }
  expect names(app) == if is_refused { before } else { kept + ["{name}"] }
  expect shows(screen, name_is_taken) == is_refused and (app.dialog is not none) == is_refused
  expect app.has_unsaved_changes() == (names(app) != before)
}

test "a form stays open until its values are acceptable" {
  var app = app_for(forked())
  expect shows(press(edit app, ["e0\r"]), "Width must be a whole number from 1 to 10000000.")
  expect shows(
    press(edit app, ["{backspace}50\r"]),
    "the crops of Farm leave nothing of the scene.",
  )
  expect app.night().recipe == forked()

  _ = press(edit app, ["{backspace}1\r"])
  expect app.night().recipe.source.width == 51 and app.dialog is none
}

test "the panel shows any limit, and by how much the peak is over it" {
  var app = app_for(quarters())
  screen = press(edit app, [])
  expect shows(screen, "Now 514 Mpx 9.00 MB") and not screen.contains("Limit")

  over = press(edit app, ["l8\r"])
  expect shows(over, "Limit 8.00 MB") and shows(over, "over by 1.00 MB")
  expect shows(over, "Since saved same same") and shows(over, "Products 5.00 MB in all")

  // The peak is 9,000,000 bytes exactly.
  (typed, shown) = each(("9", "9.00 MB"), ("1000000000", "1.00 PB"))
  fitting = press(edit app, ["l{typed}\r"])
  expect shows(fitting, "Limit {shown}") and not fitting.contains("over by")
  expect not press(edit app, ["l0\r"]).contains("Limit")
}

test "a change of the limit is unsaved, and can be undone" {
  var app = app_for(quarters())
  expect press(edit app, [down, "l8\r", "l\r"]).contains("unsaved") and app.current.selected == 1
  expect not press(edit app, ["u"]).contains("unsaved") and app.night().recipe == quarters()
  expect shows(press(edit app, ["r"]), "Limit 8.00 MB")
}

test "no change is refused for being over the limit" {
  var app = app_for(quarters())
  expect shows(press(edit app, ["l9\r", "e\t\t2\r"]), "over by 9.00 MB")
}

test "the limit's form stays open until it has a whole number in range" {
  var app = app_for(quarters())
  screen = press(edit app, ["l{each("1.5", "-1", "1000000001", "6.0", "1e3")}\r"])
  expect shows(screen, "must be a whole number from 0 to 1000000000")
  expect app.dialog is some(:form(_)) and app.night().recipe == quarters()
}

test "the hints at the bottom take one line of 80 columns" {
  var app = app_for(forked())
  hints = press(edit app, []).lines()[23]
  expect hints.starts_with("? keys") and hints.ends_with("q quit")
}

test "? lists the keys" {
  var app = app_for(forked())
  screen = press(edit app, ["?"])
  expect shows(screen, "[ ] run this branch earlier or later") and shows(screen, "l set a limit")
  expect shows(screen, "o propose the best") and shows(screen, "escape close")
  expect shows(screen, "* pin or unpin a product, so o leaves its steps in order │")
  expect shows(screen, "↑ ↓ select a row") and shows(screen, "s q save, quit")
  expect shows(screen, "Yellow marks a row") and shows(screen, "holds the peak storage.")
}

test "x removes a step or a product, but not the source" {
  var app = app_for(forked())
  expect shows(press(edit app, ["x"]), "the source can't be removed")
  expect not press(edit app, [down, down, "x"]).contains("Smooth")
  expect not press(edit app, [down, "x"]).contains("Port")
}

// Keys that are pressed at random: the shortcuts, the arrows, and digits for the forms.
const keys_to_try: [Str] = [
  down,
  down,
  down,
  up,
  right,
  escape,
  "\r",
  "\r",
  "\t",
  " ",
  "K",
  "J",
  "d",
  "m",
  "p",
  "[",
  "]",
  "l",
  "o",
  "*",
  "a",
  "i",
  "n",
  "e",
  "x",
  "u",
  "r",
  "0",
  "1",
  "2",
  "3",
  "4",
  "5",
]

test "whatever is pressed, undo leads back to the start" (choices: List<u8>) {
  var app = app_for(forked())
  _ = press(edit app, choices.first_items(60).map(choice => keys_to_try[choice % keys_to_try.size]))
  while app.totals_before_last_change() is not none { app.undo() }
  expect app.night().recipe == forked()
}

test "undo and redo bring back each night just as it was left, with its selected row" (
  choices: List<u8>,
) {
  var app = app_for(samples.all_declared(forked())), left = List<Version>()
  for choice in choices.first_items(40) {
    (before, key) = (copy app.current, keys_to_try[choice % keys_to_try.size])
    if key is "u" | "r" { continue }
    _ = press(edit app, [key])
    if app.night().recipe != before.night.recipe { left.push(before) }
  }

  last = copy app.current
  for earlier in reverse left {
    expect app.totals_before_last_change() == earlier.night.workload.totals
    app.undo()
    expect app.current == earlier
  }

  expect app.totals_before_last_change() is none
  for later in (left + [last])[1..] {
    app.redo()
    expect app.current == later
  }
}

test "a screen of any size can be drawn" (columns: u8, rows: u8) {
  var app = app_for(forked()), session = ui.Session.new((Int(columns), Int(rows)))
  _ = render(edit session, edit app)
}
