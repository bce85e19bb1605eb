// Pinning a product with *, and what o then proposes and says.
import ../app { App }
import ../by_hand { reachable_from }
import ../keyboard { down, end, escape, home, up }
import ../recipe { Source }
import ../samples { branch, coast, pinning, pyramid, recipe_of, small_source }
import ../step { Step }
import ./driver { app_for, nothing_is_better, press, shows }

// The names in the outline that have a pin's mark.
fn marked(screen: Str) -> List<Text> {
  screen.lines().filter_map(line => "{try (try line.cut_text("* ◆ ").1).words().first()}")
}

fn keys_to_select(app: App, name: Str) -> Text {
  row = app.night().rows.find_where(each_row => each_row.item == :product("{name}"))
  home + down.repeat(row else panic("it's a product"))
}

const pins_allow_nothing_better = "No arrangement that keeps to your pins is better than this one."

test "* pins a product or unpins it, which is unsaved, and can be undone and redone" {
  var app = app_for(coast())
  screen = press(edit app, [end, "*"])
  expect marked(screen) == ["Overview"] and screen.count("*") == 1 and screen.contains("unsaved")
  expect shows(screen, "Now 3.85 Tpx 3.46 GB") and app.night().recipe == pinning(coast(), [2])

  (away, back) = each(("u", "r"), ("*", "u"))
  unpinned = press(edit app, [away])
  expect marked(unpinned) == [] and not unpinned.contains("unsaved")
  expect app.night().recipe == coast() and marked(press(edit app, [back])) == ["Overview"]
}

test "* on any other row gives a notice, and leaves undo and redo as they were" {
  var app = app_for(coast())
  row = each(0, 1, 3, 5, 8, 11)
  screen = press(edit app, [end, "*u", home, down.repeat(row), "*"])
  expect shows(screen, "Not changed: only a product can be pinned.")
  expect app.night().recipe == coast() and shows(press(edit app, ["u"]), "nothing to undo")
  expect marked(press(edit app, ["r"])) == ["Overview"]
}

test "a pin's mark shows however long the name is, however deep the row and large the scene" {
  name = each("W", "港", "* ").repeat(each(1, 200))
  var recipe = pyramid(each(1, 7, 120))
  recipe.settings.source = Source { ..small_source, width: 10_000_000, height: 10_000_000 }
  var app = app_for(recipe)
  size = (each(80, 110), 24)
  app.select(app.night().rows.size - 1)
  app.make(:rename_product(name))
  expect not press(edit app, [], size).contains("* ◆")
  expect press(edit app, ["*"], size).count("* ◆") == 1
}

test "a pinned product's steps move by hand, and o then arranges the others" {
  var app = app_for(coast())
  expect shows(press(edit app, [down.repeat(4), "*", up]), "K up work ▼")
  moved = press(edit app, ["K"])
  expect shows(moved, "Now 1.16 Tpx 2.49 GB") and marked(moved) == ["Harbor"]

  proposed = press(edit app, ["o"])
  expect shows(proposed, "│ Proposed 359 Gpx 2.30 GB │") and shows(proposed, "of 1 product would")
  expect shows(proposed, "│ Farmland (calibrate, crop, smooth, shrink) │")

  undone = press(edit app, [escape, "uu"])
  expect app.night().recipe == coast() and marked(undone) == [] and not undone.contains("unsaved")
}

test "once a tile is unpinned, o proposes what it did before" {
  var app = app_for(samples.tiles())
  expect shows(press(edit app, [down.repeat(4), "*o"]), "Proposed 7.21 Tpx")
  screen = press(edit app, [escape, "*o"])
  expect shows(screen, "Proposed 1.61 Tpx") and shows(screen, "│ Tile 0 (")
}

test "99 products on one pattern are arranged around a pinned one" {
  set_time_limit(120s)
  var app = app_for(pinning(samples.patterned(100), [0]))
  screen = press(edit app, ["o"])
  expect shows(screen, "Best found with 1 pin ─") and shows(screen, "│ Proposed 1.75 Tpx 1.93 GB │")
  expect shows(screen, "The steps of 99 products would change order")
}

test "a proposal says by how much a pin leaves the peak over the limit" {
  var app = app_for(samples.tiles())
  screen = press(edit app, ["l1000\r", down.repeat(8), "*o"])
  expect shows(screen, "│ Proposed 1.61 Tpx 1.93 GB │") and shows(screen, "│ over by 929 MB │")
  expect app.night().recipe.branches[1].product.is_pinned and not screen.contains("Tile 1 (")
}

test "a proposal with pins, a limit that isn't met and a long list fits 80×24" {
  var app = app_for(pinning(samples.tiles(), [1, 2]))
  screen = press(edit app, ["l1000\r", "o"])
  expect shows(screen, "with 2 pins ─") and shows(screen, "│ Proposed 1.61 Tpx 1.93 GB │")
  expect shows(screen, "│ Change ▼ 99.4% ▼ 33.3% │")
  expect shows(screen, "│ Limit 1.00 GB │") and shows(screen, "│ over by 929 MB │")
  expect shows(screen, "│ Tile 0 (")
    and shows(screen, "enter take it")
    and shows(screen, "escape close")
}

test "o mentions the pins for as long as there are any" {
  var app = app_for(coast())
  screen = press(edit app, [down.repeat(4), "*o"])
  expect shows(screen, "Best possible with 1 pin ─") and shows(screen, "Proposed 3.04 Tpx 2.30 GB")
  expect shows(screen, "│ Change ▼ 20.9% ▼ 33.3% │")
  expect shows(press(edit app, ["\r", "o"]), pins_allow_nothing_better)
  overview = keys_to_select(app, "Overview")
  harbor = keys_to_select(app, "Harbor")
  expect shows(press(edit app, [overview, "*o"]), pins_allow_nothing_better)

  unpinned = press(edit app, ["*", harbor, "*o"])
  expect shows(unpinned, "Best possible ─") and shows(unpinned, "Proposed 359 Gpx")
  expect shows(press(edit app, ["\r", "o"]), nothing_is_better)
}

test "an answer that isn't certain mentions the pins too" {
  (pins, title, notice) = each(
    (0, "Best found ─", "No better arrangement was found."),
    (3, "Best found with 3 pins ─", "No better arrangement that keeps to your pins was found."),
  )
  recipe = recipe_of(List.filled(20, branch("A", 0, [:smooth(2)])))
  var app = app_for(pinning(recipe, List.filled_by(pins, at => Size(at))))
  expect shows(press(edit app, ["o"]), title) and shows(press(edit app, ["\r", "o"]), notice)
}

test "the notice that a recipe is too large has no word of pins" {
  var app = app_for(pinning(recipe_of([branch("A", 0, List.filled(11, Step.smooth(1)))]), [0]))
  notice = "Too large to search: the most is 500 products of 10 steps each."
  screen = press(edit app, ["o"])
  expect shows(screen, notice) and not screen.contains("pin")
}

test "unless o speaks of pins, what it calls the best is the best that the keys can reach" (
  seed: u64,
  limit: u8,
) {
  var free = samples.drawn(seed, [3, 2])
  free.settings.storage_limit_mb = limit
  var app = app_for(each(copy free, samples.partly_pinned(seed, free)))
  pins = app.night().recipe.branches.count(each_branch => each_branch.product.is_pinned)
  best = reachable_from(free).min_by(other => other.grade(free))?.totals

  // The second o finds nothing better, whether or not the first did.
  for _ in 0..2 {
    screen = press(edit app, ["o"])
    if app.dialog is not none { _ = press(edit app, ["\r"]) }
    mentions_pins = shows(screen, "with {pins} pin") or shows(screen, "keeps to your pins")
    expect mentions_pins or app.night().workload.totals == best
    expect mentions_pins == (pins > 0)
  }
}
