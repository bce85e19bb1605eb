// The forms for the source, a step, the storage limit and a product's name.
import ../app { App }
import ../keyboard { backspace, down, escape, home, up }
import ../recipe { Recipe }
import ../samples { branch, coast, forked, quarters, recipe_of }
import ./driver { app_for, press, shows }

fn names(app: App) -> List<Text> {
  app.night().recipe.branches.map(each_branch => "{each_branch.product.name}")
}

const name_is_taken = "Not changed: another product has that name."

// There are few, so that they often match.
const names_to_try: [Str] = ["Port", "port", "Port 2", "Farm"]

test "a recipe is built from nothing" {
  var app = app_for(Recipe.new())
  _ = press(edit app, ["e100\t100\t2\t10\r", "a5105\r", "a2\r", "a110\t10\t20\t20\r"])
  _ = press(edit app, [down, "ePort\r", up, up, "nFarm\r", "a150\t40\t30\t10\r"])
  _ = press(edit app, [home, "nMap\r", "i44\r", "i5105\r"])
  expect app.night().recipe == forked()
}

test "a form stays open until its values are acceptable" {
  var app = app_for(forked())
  expect shows(press(edit app, ["e0\r"]), "Width must be a whole number from 1 to 10000000.")
  expect shows(
    press(edit app, ["{backspace}50\r"]),
    "the crops of Farm leave nothing of the scene.",
  )
  expect app.night().recipe == forked()

  _ = press(edit app, ["{backspace}1\r"])
  expect app.night().recipe.settings.source.width == 51 and app.dialog is none
}

test "the limit's form stays open until it has a whole number in range" {
  var app = app_for(quarters())
  screen = press(edit app, ["l{each("1.5", "-1", "1000000001", "6.0", "1e3")}\r"])
  expect shows(screen, "must be a whole number from 0 to 1000000000")
  expect app.dialog is some(:form(_)) and app.night().recipe == quarters()
}

test "no change is refused for being over the limit" {
  var app = app_for(quarters())
  expect shows(press(edit app, ["l9\r", "e\t\t2\r"]), "over by 9.00 MB")
}

test "after a product is removed, the next one isn't given a name that's taken" {
  var app = app_for(Recipe.new())
  _ = press(edit app, ["n\r", "n\r", home, down, "x", "n\r"])
  expect names(app) == ["Product 2", "Product 3", "Product 4"]
}

test "a suggested name is never another product's" (numbers: List<u8>) {
  taken: List<Text> = ["A"] + numbers.map(number => "Product {number % 12}")
  var app = app_for(recipe_of(taken.map(name => branch(name, 0, []))))
  _ = press(edit app, ["n\r"])
  expect names(app)[..taken.size] == taken and not taken.has(names(app)[taken.size])
}

test "a new product can't have another's name, though it may differ just in case" {
  var app = app_for(coast())
  screen = press(edit app, ["nHarbor\r"])
  expect shows(screen, name_is_taken) and shows(screen, "New product")
  expect not app.has_unsaved_changes()

  _ = press(edit app, [escape, "nharbor\r"])
  expect names(app) == ["Harbor", "Farmland", "Overview", "harbor"]
}

test "a product can't be given another's name until that one is removed" {
  var app = app_for(coast())
  expect shows(press(edit app, [down.repeat(9), "e Harbor \r"]), name_is_taken)
  expect app.dialog is some(:form(_)) and app.night().recipe == coast()

  _ = press(edit app, [escape, up.repeat(5), "x", down.repeat(5), "e Harbor \r"])
  expect names(app) == ["Harbor", "Overview"] and app.dialog is none

  _ = press(edit app, ["uu"])
  expect app.night().recipe == coast()
}

test "a typed name is refused just when it's another product's, and not this one's too" (
  others: List<u8>,
  own: u8,
  choice: u8,
) {
  (key, padding) = (each("n", "e"), each("", " "))
  before = (others.first_items(4) + [own]).map(at => "{names_to_try[at % names_to_try.size]}")
  name = names_to_try[choice % names_to_try.size]
  var app = app_for(recipe_of(before.map(each_name => branch(each_name, 0, []))))
  screen = press(edit app, [down.repeat(before.size), "{key}{padding}{name}{padding}\r"])

  is_refused = before.has(name) and not (key == "e" and before[before.size - 1] == name)
  kept = if key == "e" { before[..before.size - 1] } else { before[..] }
  expect names(app) == if is_refused { before } else { kept + ["{name}"] }
  expect shows(screen, name_is_taken) == is_refused and (app.dialog is not none) == is_refused
  expect app.has_unsaved_changes() == (names(app) != before)
}
