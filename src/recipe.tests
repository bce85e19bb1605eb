import ./samples { branch, coast, small_source }

fn at(branch_index: Size, depth: Size) -> Place { Place { branch: branch_index, depth } }

// Each product's name, and how many steps it shares with the one before.
fn sharing(recipe: Recipe) -> Text {
  recipe.branches.map(each_branch => "{each_branch.product.name} {each_branch.shared}").join(", ")
}

test "branches can't share steps that differ, or that aren't there" {
  first = branch("A", 0, [:calibrate(105), :smooth(2)])
  expect Recipe.of(small_source, [first, branch("B", 1, [:calibrate(105), :smooth(3)])]) is not none
  expect Recipe.of(small_source, [first, branch("B", 2, [:calibrate(105), :smooth(3)])]) is none
  expect Recipe.of(small_source, [first, branch("B", 2, [:calibrate(104), :smooth(2)])]) is none
  expect Recipe.of(small_source, [first, branch("B", 2, [:calibrate(105)])]) is none
  expect Recipe.of(small_source, [branch("B", 1, [:calibrate(105)])]) is none
  expect Recipe.of(small_source, []) is none
}

test "a branch passes its neighbor with all that's below it" {
  var recipe = coast()
  expect recipe.run_later(at(0, 1)) == at(1, 1) and sharing(recipe) == "Map 0, Port 0, Farm 2"
  expect recipe.run_earlier(at(2, 3)) == at(1, 3) and sharing(recipe) == "Map 0, Farm 0, Port 2"
}

test "a branch stays under its parent" {
  var recipe = coast()
  expect recipe.run_later(at(1, 3)) fails :runs_last
  expect recipe.run_earlier(at(0, 3)) fails :runs_first
  expect recipe.run_earlier(at(2, 2)) fails :runs_first
  expect recipe.run_later(at(0, 0)) fails :runs_last
}
