import ./samples { branch, forked, recipe_of, small_source }

fn at(branch_index: Size, depth: Size) -> Place { Place { branch: branch_index, depth } }

// Each product's name, and how many steps it shares with the one before.
fn sharing(recipe: Recipe) -> Text {
  recipe.branches.map(each_branch => "{each_branch.product.name} {each_branch.shared}").join(", ")
}

test "branches can't share steps that differ, or that aren't there" {
  settings = Settings { source: small_source }
  first = branch("A", 0, [:calibrate(105), :smooth(2)])
  expect Recipe.of(settings, [first, branch("B", 1, [:calibrate(105), :smooth(3)])]) is not none
  expect Recipe.of(settings, [first, branch("B", 2, [:calibrate(105), :smooth(3)])]) is none
  expect Recipe.of(settings, [first, branch("B", 2, [:calibrate(104), :smooth(2)])]) is none
  expect Recipe.of(settings, [first, branch("B", 2, [:calibrate(105)])]) is none
  expect Recipe.of(settings, [branch("B", 1, [:calibrate(105)])]) is none
  expect Recipe.of(settings, []) is none
}

test "a branch passes its neighbor with all that's below it" {
  var recipe = forked()
  expect recipe.run_later(at(0, 1)) == at(1, 1) and sharing(recipe) == "Map 0, Port 0, Farm 2"
  expect recipe.run_earlier(at(2, 3)) == at(1, 3) and sharing(recipe) == "Map 0, Farm 0, Port 2"
}

test "a branch stays under its parent" {
  var recipe = forked()
  expect recipe.run_later(at(1, 3)) fails :runs_last
  expect recipe.run_earlier(at(0, 3)) fails :runs_first
  expect recipe.run_earlier(at(2, 2)) fails :runs_first
  expect recipe.run_later(at(0, 0)) fails :runs_last
}

test "a merge is offered only where steps and settings match from the source down" {
  recipe = recipe_of([
    branch("A", 0, [:calibrate(105), :smooth(2)]),
    branch("B", 0, [:calibrate(106), :smooth(2)]),
    branch("C", 0, [:smooth(2), :calibrate(105)]),
    branch("D", 0, [:calibrate(105), :sharpen(2)]),
  ])
  expect recipe.merge_offers(at(0, 1)) == [at(3, 1)] and recipe.merge_offers(at(3, 1)) == [at(0, 1)]
  expect recipe.merge_offers(each(at(0, 0), at(0, 2), at(0, 3), at(1, 1), at(1, 2), at(2, 2)))
    .is_empty()

  var changed = recipe
  expect changed.merge(at(0, 2), at(1, 2)) fails :no_match
  expect changed.merge(at(3, 1), at(0, 1)) == at(0, 1)
  expect sharing(changed) == "A 0, D 1, B 0, C 0"
}

test "matching steps are merged from the top, a step at a time" {
  steps: List<Step> = [:calibrate(105), :smooth(2)]
  var recipe = recipe_of([branch("A", 0, steps), branch("B", 0, steps)])
  expect recipe.merge_offers(at(0, 2)).is_empty()
  _ = recipe.merge(at(0, 1), at(1, 1))
  _ = recipe.merge(at(0, 2), at(1, 2))
  expect sharing(recipe) == "A 0, B 2" and recipe.merge_offers(at(0, 3)).is_empty()
}

test "when a branch stops sharing a step, the others go on sharing it" {
  steps: List<Step> = [:calibrate(105), :smooth(2)]
  var recipe = recipe_of([branch("A", 0, steps), branch("B", 2, steps), branch("C", 2, steps)])
  (index, new_index, expected) =
    each((0, 0, "A 0, B 1, C 2"), (1, 2, "A 0, C 2, B 1"), (2, 2, "A 0, B 2, C 1"))
  expect recipe.unshare(at(index, 3)) == at(new_index, 3) and sharing(recipe) == expected
  expect recipe.unshare(at(new_index, 3)) fails :not_shared
  expect recipe.unshare(at(0, 1)) fails :no_step_above
}

fn kinds(recipe: Recipe, index: Size) -> List<Kind> {
  recipe.branches[index].product.steps.map(step => step.kind())
}

test "steps pass each other only while that's declared safe, in either direction" {
  var recipe = forked()
  recipe.toggle_swap(:crop, :smooth)
  expect recipe.move_up(at(0, 2)) fails :not_declared(:calibrate, :smooth)
  expect recipe.move_down(at(0, 1)) fails :not_declared(:calibrate, :smooth)

  recipe.toggle_swap(:smooth, :calibrate)
  expect recipe.move_down(at(0, 1)) == at(0, 2)
  expect kinds(recipe, each(0, 1)) == [:smooth, :calibrate, :crop]
  expect recipe.move_up(at(0, 2)) == at(0, 1) and recipe.branches == forked().branches

  recipe.toggle_swap(:calibrate, :smooth)
  expect recipe.move_up(at(0, 2)) fails :not_declared(:calibrate, :smooth)
}

test "a step that passes a shared one leaves the other branches as they were" {
  var recipe = forked()
  recipe.toggle_swap(:crop, :smooth)
  expect recipe.move_up(at(1, 3)) == at(1, 2) and sharing(recipe) == "Port 0, Farm 1, Map 0"
  expect kinds(recipe, 0) == [:calibrate, :smooth, :crop]
  expect kinds(recipe, 1) == [:calibrate, :crop, :smooth]
}

test "only steps move, and only past one step" {
  var recipe = forked()
  expect recipe.move_up(each(at(0, 0), at(0, 4))) fails :not_a_step
  expect recipe.move_down(each(at(0, 0), at(0, 4))) fails :not_a_step
  expect recipe.move_up(at(0, 1)) fails :no_step_above
  expect recipe.move_down(at(0, 3)) fails :no_step_below
  expect recipe.move_down(at(0, 2)) fails :forks_below
}

test "a step that's added below a fork is shared, and one that's added above a branch isn't" {
  var recipe = forked()
  expect recipe.add_step(at(0, 2), :below, :shrink(2)) == at(0, 3)
  expect sharing(recipe) == "Port 0, Farm 3, Map 0"
  expect recipe.add_step(at(0, 4), :above, :sharpen(1)) == at(0, 4)
  expect kinds(recipe, 0) == [:calibrate, :smooth, :shrink, :sharpen, :crop]
  expect kinds(recipe, 1) == [:calibrate, :smooth, :shrink, :crop]
}

test "no step goes before the source or after a product" {
  var recipe = forked()
  position = each(Position.all)
  expect recipe.add_step(at(2, 3), position, :smooth(1)) == at(2, 3)
  expect recipe.add_step(at(0, 0), position, :sharpen(1)) == at(0, 1)
  expect kinds(recipe, 2) == [:sharpen, :calibrate, :shrink, :smooth]
  expect sharing(recipe) == "Port 0, Farm 3, Map 1"
}

test "changing or removing a shared step does so for all that share it" {
  var recipe = forked()
  recipe.set_step(at(0, 1), :calibrate(90))
  expect recipe.branches.map(each_branch => each_branch.product.steps[0])
    == [:calibrate(90), :calibrate(90), :calibrate(105)]

  recipe.remove_step(at(0, 2))
  expect kinds(recipe, each(0, 1)) == [:calibrate, :crop]
  expect sharing(recipe) == "Port 0, Farm 1, Map 0"
}

test "a product branches off from any node" {
  var recipe = forked()
  expect recipe.add_product(at(0, 0), "Raw") == at(3, 1)
  expect recipe.add_product(at(0, 1), "Even") == at(2, 2)
  expect recipe.add_product(at(0, 4), "Twin") == at(1, 4)
  expect sharing(recipe) == "Port 0, Twin 3, Farm 2, Even 1, Map 0, Raw 0"
}

test "a removed product leaves the steps that others use, and the last one stays" {
  var recipe = forked()
  _ = recipe.remove_product(0)
  expect recipe.branches == [Branch { ..forked().branches[1], shared: 0 }, forked().branches[2]]
  expect recipe.remove_product(1) == at(0, 0)
  expect recipe.remove_product(0) fails :last_product
}

fn route(from: Size, take order: List<Size>, shared: Size = 0) -> Route {
  Route { branch: from, order, shared }
}

test "a recipe is rearranged all at once" {
  var before = samples.declaring(forked(), [(:crop, :smooth)])
  before.settings.storage_limit_mb = 7
  after = before.rearranged([route(2, [0, 1]), route(0, [0, 2, 1], 1), route(1, [0, 1, 2])])
  branches: List<Branch> = [
    branch("Map", 0, [:calibrate(105), :shrink(4)]),
    branch("Port", 1, [:calibrate(105), samples.crop(10, 10, 20, 20), :smooth(2)]),
    branch("Farm", 0, [:calibrate(105), :smooth(2), samples.crop(50, 40, 30, 10)]),
  ]
  expect after == Recipe.of(before.settings, branches) and after is not none
}

test "a rearrangement that couldn't be made by hand is refused" {
  before = samples.declaring(forked(), [(:crop, :smooth)])
  others: List<Route> = [route(0, [0, 1, 2]), route(2, [0, 1])]
  expect before.rearranged(others + [route(1, [0, 2, 1], 1)]) is not none
  expect before.rearranged(others) is none

  wrong = each(
    route(1, [2, 0, 1]),  // The crop may not pass the calibration.
    route(1, [0, 1]),
    route(1, [0, 1, 1]),
    route(1, [0, 1, 3]),
    route(1, [0, 1, 2], 2),  // Map has no smoothing to share.
    route(0, [0, 1, 2]),
    route(3, [0, 1, 2]),
  )
  expect before.rearranged(others + [wrong]) is none
}

test "a rearrangement may share and move a pinned product, but not reorder its steps" {
  before = samples.pinning(samples.declaring(forked(), [(:crop, :smooth)]), [1])
  others: List<Route> = [route(0, [0, 2, 1]), route(2, [0, 1])]
  after = before.rearranged(others + [route(1, [0, 1, 2], 1)])
  expect after?.branches[2] == Branch { ..before.branches[1], shared: 1 }
  expect before.rearranged(others + [route(1, [0, 2, 1], 1)]) is none
}
