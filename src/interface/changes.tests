// The keys that move, merge, unshare and remove at the selected row, and their previews.
import ../keyboard { delete, down, end, escape, home, right, shift_down, shift_up, up }
import ../samples { Scene, Sketch, branch, coast, crop, forked, recipe_of, sketched }
import ./driver { app_for, press, shows, tall, trends }

test "the example in README.md goes as it says" {
  var app = app_for(coast())
  expect shows(press(edit app, []), "Now 3.85 Tpx")

  screen = press(edit app, [down.repeat(3), "KK"])
  expect shows(screen, "Now 1.13 Tpx")

  // README.md leaves out the scroll bar.
  expect screen.lines()[1..8].map(line => line.trim_suffix("┃").trim_suffix("│").trim()) == [
    "Step                                   Must read    Receives      Work  Storage",
    "Source                               12000×12000 12000×12000  34.6 Gpx  1.15 GB",
    "├ Crop 3000×2000 at 2000,7000          3008×2008 12000×12000  1.45 Gpx  1.20 GB",
    "│ Calibrate 105%                       3008×2008   3008×2008  1.45 Gpx  1.25 GB",
    "│ Smooth radius 4                      3008×2008   3008×2008   117 Gpx  1.25 GB",
    "│ ◆ Harbor                             3000×2000   3000×2000  1.44 Gpx  1.20 GB",
    "└ Calibrate 105%                     12000×12000 12000×12000  34.6 Gpx  2.30 GB",
  ]
  expect shows(press(edit app, ["o"]), "Proposed 359 Gpx")
}

test "a crop moves up once that's declared safe, and the work falls" {
  var app = app_for(recipe_of([branch("A", 0, [:smooth(2), crop(10, 10, 20, 20)])]))
  refused = press(edit app, [down, down, "K"])
  expect shows(refused, "smooth and crop aren't declared safe")
    and not refused.contains("K up work")

  expect shows(press(edit app, ["d", right, " "]), "Crop · safe · · ·")
  expect shows(press(edit app, [escape]), "K up work ▼ 92%, peak ▼ 47.1%")

  moved = press(edit app, ["K"])
  expect shows(moved, "Smooth radius 2 24×24 24×24") and shows(moved, "Last change ▼ 92% ▼ 47.1%")
  expect shows(press(edit app, ["J"]), "Smooth radius 2 24×24 100×100")
}

test "a product is the same whichever of two shrinks comes first, though what's read isn't" {
  recipe = recipe_of(
    [branch("Tile", 0, [crop(2005, 2005, 1000, 1000), :shrink(2), :shrink(2.5)])],
    coast().settings.source,
  )
  var app = app_for(samples.declaring(recipe, [(:shrink, :shrink)]))
  (keys, source_reads) = each(("", "1002×1002 at 2004,2004"), ("K", "1000×1000 at 2005,2005"))
  screen = press(edit app, [end, up, keys, end])
  expect shows(screen, "Gives 200×200 at 401,401") and shows(screen, "Products 76.8 MB in all")
  expect shows(press(edit app, [home]), "Must read {source_reads}")
}

test "matching steps are marked, and a merge is previewed before it's made" {
  var app = app_for(forked())
  screen = press(edit app, [down])
  expect shows(screen, "├ ≡ Calibrate 105%") and shows(screen, "└ ≡ Calibrate 105%")
  expect shows(screen, "m merge work ▼ 3.4%, peak ▼ 32%")

  merged = press(edit app, ["m"])
  expect shows(merged, "Last change ▼ 3.4% ▼ 32%") and not merged.contains("≡")
  expect shows(press(edit app, ["m"]), "Not changed: no sibling matches this row")

  expect shows(press(edit app, [down]), "p unshare work ▲ 3.5%")
  _ = press(edit app, ["p"])
  expect app.night().recipe == forked()
}

// With Map first, the peak is at its shrink: two whole images and 25×25 pixels, or 41,250 bytes.
test "running a branch later changes the peak, and that can be undone and redone" {
  var app = app_for(forked())
  screen = press(edit app, [down, "]"])
  expect shows(screen, "Last change same ▼ 31.3%") and app.current.selected == 4
  expect shows(press(edit app, ["]"]), "Not changed: no branch beside this one runs after it.")

  expect shows(press(edit app, ["uu"]), "There's nothing to undo.")
  expect app.night().recipe == forked() and app.current.selected == 1
  expect shows(press(edit app, ["r"]), "Now 2.92 Mpx 41.3 kB")
}

test "[ takes back what ] did" {
  var app = app_for(forked())
  expect shows(press(edit app, [down, "]["]), "Now 2.92 Mpx 60.0 kB")
  expect app.night().recipe == forked() and not app.has_unsaved_changes()
}

test "x removes a step or a product, but not the source" {
  var app = app_for(forked())
  expect shows(press(edit app, ["x"]), "the source can't be removed")
  expect not press(edit app, [down, down, "x"]).contains("Smooth")
  expect not press(edit app, [down, "x"]).contains("Port")
}

test "Shift with an arrow, Enter and Delete do the same as K, J, e and x" {
  (key, letter) = each((shift_up, "K"), (shift_down, "J"), ("\r3\r", "e3\r"), (delete, "x"))
  var recipe = recipe_of([branch("A", 0, [:shrink(2), :smooth(2), :shrink(3)])])
  recipe.toggle_swap(:smooth, :shrink)
  var by_key = app_for(recipe), by_letter = app_for(recipe)
  _ = press(edit by_key, [down, down, key])
  _ = press(edit by_letter, [down, down, letter])
  expect by_key.night().recipe == by_letter.night().recipe and by_key.has_unsaved_changes()
}

test "a key is previewed just when it would work, and then does what the preview said" (
  scene: Scene,
  sketches: List<Sketch>,
  choice: u8,
) {
  (key, title) = each(("K", "K up"), ("J", "J down"), ("p", "p unshare"), ("m", "m merge"))
  recipe = samples.all_declared(sketched(scene, sketches))
  var app = app_for(recipe)
  before = press(edit app, [down.repeat(choice % app.night().rows.size)], tall)
  var after = press(edit app, [key], tall)
  if app.dialog is some(:merge(_)) { after = press(edit app, ["\r"], tall) }

  if after.contains("Not changed") {
    expect not shows(before, "{title} work")
    expect app.night().recipe == recipe
  } else {
    (work, peak) = trends(recipe, app.night().recipe)
    expect shows(before, "{title} work {work}, peak {peak}")
  }
}
