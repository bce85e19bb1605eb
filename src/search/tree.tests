import ../night { Night }
import ../recipe { Recipe }
import ../samples { Scene, Sketch, arranged, drawn, sketched }
import ./job { jobs_of, routes_as_written }
import ./orders

fn tree_of(recipe: Recipe) -> Tree {
  Tree.of(Image.of_scene(recipe), jobs_of(recipe), routes_as_written(recipe))
}

// The night's work and peak, as the tree has them.
fn figures(tree: Tree, recipe: Recipe) -> (i128, i128) {
  source = recipe.settings.source
  work = tree.cost().work + source.width * source.height
  (work * source.scenes, i128(tree.cost().peak) * source.bytes_per_pixel)
}

test "a tree's cost is that of its routes, and is no more than the recipe's" (
  scene: Scene,
  sketches: List<Sketch>,
) {
  recipe = sketched(scene, sketches)
  (tree, before) = (tree_of(recipe), Night.of(recipe).workload.totals)
  ordered = arranged(recipe, tree.routes())
  after = Night.of(ordered).workload.totals
  expect figures(tree, recipe) == (after.work, after.peak_storage)
  expect after.work == before.work and after.peak_storage <= before.peak_storage

  // Nothing is moved for no gain.
  if after.peak_storage == before.peak_storage { expect ordered == recipe }
}

test "a tree that shares all it can leaves nothing to merge, and costs what its routes do" (
  seed: u64,
) {
  recipe = drawn(seed, [3, 4, 0, 2, 4, 4, 3, 4])
  chains = jobs_of(recipe).map(job => Frozen.of(job.chain(job.own_order())))
  tree = Tree.sharing_all(Image.of_scene(recipe), chains)
  night = Night.of(arranged(recipe, tree.routes()))
  expect night.rows.all(row => night.recipe.merge_offers(row.place).is_empty())
  expect figures(tree, recipe) == (night.workload.totals.work, night.workload.totals.peak_storage)
}

test "once products are removed, a tree costs what it would have without them" (
  scene: Scene,
  sketches: List<Sketch>,
  choices: List<Bool>,
) {
  var recipe = sketched(scene, sketches), tree = tree_of(recipe), leaving = List<Size>()
  for at in reverse 0..recipe.branches.size {
    if choices.get(at) == true and recipe.branches.size > 1 {
      _ = recipe.remove_product(at)
      leaving.push(at)
    }
  }

  tree.remove(leaving)
  expect tree.cost() == tree_of(recipe).cost()
}

test "a product costs what was foreseen, wherever it joins" (seed: u64) {
  recipe = drawn(seed, [3, 4, 2, 4, 4, 3, 4])
  var tree = tree_of(recipe), effort = Effort { left: Int.max_value() }
  for job in jobs_of(recipe) {
    tree.remove([job.branch])
    var trials = List<Tree>()
    for point in tree.join_points(job, edit effort) {
      chain = job.chain(orders.completed(point.begun, routes_as_written(recipe)[job.branch].order))
      var trial = copy tree
      trial.add(chain, point.joins)
      expect trial.cost() == tree.cost_with(chain, point.joins, edit effort)

      totals = Night.of(arranged(recipe, trial.routes())).workload.totals
      expect figures(trial, recipe) == (totals.work, totals.peak_storage)
      trials.push(trial)
    }

    tree = copy trials[0]  // This one shares a step if any does.
  }
}
