// The dialogs that choose a merge, declare swaps and list the keys.
import ../keyboard { down, escape, right }
import ../samples { branch, crop, forked, recipe_of }
import ../step { Kind }
import ./driver { app_for, press, shows, trends }

test "with several matches, a dialog asks which to merge with" {
  recipe = recipe_of(["A", "B", "C"].map(name => branch(name, 0, [:smooth(1)])))
  var app = app_for(recipe)
  _ = press(edit app, [down, "m", escape])
  expect app.night().recipe == recipe and app.dialog is none

  _ = press(edit app, ["m", down, "\r"])
  expect app.night().recipe.branches.map(each_branch => each_branch.product.name) == ["A", "C", "B"]
  expect app.night().recipe.branches[1].shared == 1 and app.dialog is none
}

test "the merge dialog names each match, and previews the one that's chosen" {
  recipe = recipe_of([
    branch("Port", 0, [crop(0, 0, 50, 50), crop(0, 0, 10, 10)]),
    branch("Farm", 0, [crop(0, 0, 50, 50), crop(40, 40, 10, 10)]),
    branch("Town", 0, [crop(0, 0, 50, 50), crop(0, 0, 10, 10)]),
  ])
  var app = app_for(recipe)
  choice = each(0, 1)
  screen = press(edit app, [down, "m", down.repeat(choice)])
  expect shows(screen, "│ Farm │") and shows(screen, "│ Town │") and not shows(screen, "│ Port │")

  _ = press(edit app, ["\r"])
  expect app.night().recipe.branches[1].product.name == ["Farm", "Town"][choice]
  (work, peak) = trends(recipe, app.night().recipe)
  expect shows(screen, "│ work {work}, peak {peak} │")
}

test "the merge dialog gives a position just for a name that's on several products" {
  // The first Port isn't offered, and the two Farms are offered as one.
  recipe = recipe_of([
    branch("Port", 0, [:smooth(2)]),
    branch("A", 0, [:smooth(1)]),
    branch("Farm", 0, [:smooth(1)]),
    branch("Farm", 1, [:smooth(1)]),
    branch("Port", 0, [:smooth(1)]),
    branch("port", 0, [:smooth(1)]),
  ])
  var app = app_for(recipe)
  screen = press(edit app, [down.repeat(3), "m"])
  expect shows(screen, each("│ Farm (product 3) │", "│ Port (product 5) │", "│ port │"))
}

test "a name of any length leaves room for its position in the merge dialog" {
  name = each("Port", "港").repeat(each(1, 13, 14, 27, 100))
  var app = app_for(recipe_of(List.filled(3, branch(name, 0, [:smooth(1)]))))
  screen = press(edit app, [down, "m"])
  expect shows(screen, " (product 2) │") and shows(screen, " (product 3) │")
}

test "each cell of the grid declares the pair of its row and column, and no other" {
  (row, column) = (each(0..Kind.all.size), each(0..Kind.all.size))
  var app = app_for(forked())
  screen = press(edit app, ["d", down.repeat(row) + right.repeat(column), " "])
  expect shows(screen, "Crop Smooth Sharpen Shrink Calibrate")
  for i, a in Kind.all {
    var marks = List<Str>()
    for j, b in Kind.all {
      is_chosen = (i, j) == (row, column) or (j, i) == (row, column)
      expect app.night().recipe.is_safe_to_swap(a, b) == is_chosen
      marks.push(if is_chosen { "safe" } else { "·" })
    }

    expect shows(screen, "{a.title} {marks.join(" ")}")
  }

  _ = press(edit app, ["\r"])
  expect app.night().recipe == forked()
}

test "withdrawing a swap and declaring it again leaves nothing to save" {
  var recipe = forked()
  recipe.toggle_swap(:crop, :smooth)
  recipe.toggle_swap(:crop, :shrink)
  var app = app_for(recipe)
  expect not press(edit app, ["d", right, "  ", escape]).contains("unsaved")
}

test "? lists the keys" {
  var app = app_for(forked())
  screen = press(edit app, ["?"])
  expect shows(screen, "[ ] run this branch earlier or later") and shows(screen, "l set a limit")
  expect shows(screen, "o propose the best") and shows(screen, "escape close")
  expect shows(screen, "* pin or unpin a product, so o leaves its steps in order │")
  expect shows(screen, "↑ ↓ select a row") and shows(screen, "s q save, quit")
  expect shows(screen, "Yellow marks a row") and shows(screen, "holds the peak storage.")
}
