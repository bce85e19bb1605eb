// Asking for a proposal with o, reading it and taking it.
import extra/term_ui as ui
import ../keyboard { down, end, escape }
import ../recipe { Source }
import ../samples { branch, coast, crop, pyramid, quarters, recipe_of }
import ../step { Step }
import ./driver { app_for, changes, nothing_is_better, press, render, shows }

// The lines of a proposal's list that are on the screen, without spaces or the scroll bar.
fn listed_lines(screen: Str) -> List<Text> {
  lines = screen.lines()
  first =
    (lines.find_where(line => line.contains("would change order")) else panic("it has a list")) + 1
  past_last = (lines.find_where(line => line.contains("take it")) else panic("it has keys")) - 1
  lines[first..past_last].map(
    line => (line.split_text("│").list().max_by(part => part.size) else "")
      .replace(" ", "")
      .replace("┃", "")
  )
}

test "a proposal shows its figures and the products to check again, and Escape changes nothing" {
  var app = app_for(coast())
  screen = press(edit app, [down, "o"])
  expect shows(screen, "│ Now 3.85 Tpx 3.46 GB │") and shows(screen, "│ Proposed 359 Gpx 2.30 GB │")
  expect shows(screen, "Best possible") and not screen.contains("over by")
  expect shows(screen, "│ Harbor (calibrate, crop, smooth) │")
  expect shows(screen, "│ Farmland (calibrate, crop, smooth, shrink) │")
  expect not screen.contains("Overview (")

  expect not press(edit app, [escape]).contains("unsaved") and app.dialog is none
  expect app.night().recipe == coast() and app.current.selected == 1
  expect shows(press(edit app, ["u"]), "There's nothing to undo.")
}

test "a proposal is taken as one change, which selects Source" {
  var app = app_for(coast())
  expect shows(press(edit app, [down, down, "o", "\r"]), "Now 359 Gpx 2.30 GB")
  expect app.night().workload.totals.work == 359_064_406_080 and app.current.selected == 0
  expect app.night().rows.count(row => row.item is :step(:calibrate(_))) == 1
  expect shows(press(edit app, ["o"]), nothing_is_better) and app.dialog is none

  _ = press(edit app, ["u"])
  expect app.night().recipe == coast() and app.current.selected == 2
}

test "neither finding nothing nor closing a proposal loses what there is to redo" {
  var app = app_for(coast())
  expect shows(press(edit app, ["o\r", "l5\r", "uu", "o", escape, "r", "o"]), nothing_is_better)
  expect shows(press(edit app, ["r"]), "Limit 5.00 MB")
}

test "14 products can get the best possible, and 15 only the best found" {
  (count, now, title, proposed, notice) = each(
    (14, "29.0 Mpx", "Best possible ─", "16.0 Mpx", nothing_is_better),
    (15, "31.0 Mpx", "Best found ─", "17.0 Mpx", "No better arrangement was found."),
  )
  branches = List.filled_by(count, at => branch("P{at}", 0, [:calibrate(100)]))
  source = Source { width: 1000, height: 1000, bytes_per_pixel: 1, scenes: 1 }
  var app = app_for(recipe_of(branches, source))
  screen = press(edit app, ["o"])
  expect shows(screen, title) and shows(screen, "│ Now {now}")
  expect shows(screen, "│ Proposed {proposed}") and shows(press(edit app, ["\r", "o"]), notice)
}

test "a recipe that's too large to search gets a notice" {
  var app = app_for(pyramid(12))
  expect shows(press(edit app, ["o"]), "the most is 500 products of 10 steps each.")
}

test "a proposal says by how much it's over the limit, if it is" {
  var app = app_for(quarters())
  fitting = press(edit app, ["l8\r", "o"])
  expect shows(fitting, "│ Proposed 114 Mpx 8.00 MB │") and not shows(fitting, "│ over by")
  expect shows(fitting, "No product's steps would change order.")

  over = press(edit app, [escape, "l6\r", "o"])
  expect shows(over, "│ Proposed 139 Mpx 6.00 MB │") and shows(over, "│ over by 4.00 kB │")
  expect shows(over, "Best possible") and shows(over, "│ Center (crop, smooth) │")
}

test "100 products on one pattern get the lowest peak that's found, if none fits" {
  set_time_limit(120s)
  var app = app_for(samples.patterned(100))
  screen = press(edit app, ["l1100\r", "o"])
  expect shows(screen, "Best found ─") and shows(screen, "│ Proposed 5.32 Tpx 1.13 GB │")
  expect shows(screen, "│ over by 27.2 MB │")
}

test "a proposal shows a gain that's too small for its figures" {
  recipe = recipe_of(
    [
      branch("Port", 0, [crop(800, 9000, 1500, 1200), :smooth(2)]),
      branch("Scene", 0, [:smooth(2), :calibrate(102), crop(10, 10, 10_960, 10_960)]),
    ],
    samples.large_source,
  )
  var app = app_for(samples.declaring(recipe, [(:crop, :calibrate)]))
  screen = press(edit app, ["o"])
  expect shows(screen, "│ Now 1.06 Tpx 1.93 GB │")
    and shows(screen, "│ Proposed 1.06 Tpx 1.93 GB │")
  expect shows(screen, "│ Change ▼ <0.1% same │")
}

test "a proposal shows the work that it adds in order to fit" {
  var app = app_for(quarters())
  screen = press(edit app, ["o\r", "l7\r", "o"])
  expect shows(screen, "│ Now 114 Mpx 8.00 MB │") and shows(screen, "│ Proposed 139 Mpx 6.00 MB │")
  expect shows(screen, "│ Change ▲ 22% ▼ 24.9% │")
}

test "right under a proposal's figures is how they change, and that's never nothing" (
  seed: u64,
  limit: u8,
) {
  var recipe = samples.drawn(seed, [3, 2, 3])
  recipe.settings.storage_limit_mb = limit

  // On the larger scene, reading it dwarfs what there is to gain.
  if each(false, true) {
    recipe.settings.source = Source {
      ..recipe.settings.source,
      width: 1_000_000,
      height: 1_000_000,
    }
  }

  var app = app_for(recipe)
  lines = press(edit app, ["o"]).lines().map(line => "{line}")
  proposed = lines.find_where(line => shows(line, "│ Proposed ")) else return
  _ = press(edit app, ["\r"])

  (was, now) = (app.saved.workload.totals, app.night().workload.totals)
  (work, peak) = changes(was, now)
  expect shows(lines[proposed + 1], "│ Change {work} {peak} │")
  expect (work == "same") == (was.work == now.work)
  expect (peak == "same") == (was.peak_storage == now.peak_storage)
  expect (work, peak) != ("same", "same")
}

test "a proposal tells equal names apart, and steps of one kind" {
  recipe = recipe_of([
    branch("Port", 0, []),
    branch("Port", 0, [:smooth(3), :smooth(1), crop(10, 10, 20, 20)]),
  ])
  var app = app_for(samples.all_declared(recipe))
  expect shows(press(edit app, ["o"]), "Port (product 2) (crop, smooth radius 1, smooth radius 3)")
}

test "all of a proposal can be read by scrolling, however long the names are" {
  name = each("Ж", "Жж ", "港").repeat(each(1, 40, 900))
  steps: List<Step> = [:smooth(1), crop(10, 10, 20, 20)]
  recipe = recipe_of([
    branch("{name}", 0, steps),
    branch("{name}", 0, steps),
    branch("{name} end", 0, steps),
  ])
  var app = app_for(samples.all_declared(recipe)), session = ui.Session.new((80, 24))
  _ = press(edit app, ["l1\r", "e\t\t10000\r", "o"])

  // Each press of ↓ brings in one more line at the bottom of the list, until the last.
  var lines = listed_lines(render(edit session, edit app).text())
  for _ in 0..400 {
    if lines.join("").count("smooth)") == 3 { break }
    session.send_keys(down)
    lines.push(
      listed_lines(render(edit session, edit app).text()).last() else panic("it has lines")
    )
  }

  expected = "{name}(product1)(crop,smooth){name}(product2)(crop,smooth){name}end(crop,smooth)"
  expect lines.join("") == expected.replace(" ", "")
  expect shows(render(edit session, edit app).text(), "enter take it")
}

test "the last of 210 products in a proposal can be read" {
  var app = app_for(samples.tiles())
  screen = press(edit app, ["l1000\r", "o", end])
  expect shows(screen, "Best found") and shows(screen, "Proposed 2.23 Tpx 981 MB")
  expect shows(screen, "│ Tile 209 (crop, ") and shows(screen, "enter take it")
}
