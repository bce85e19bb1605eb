import ../by_hand { Reached }
import ../samples { drawn }
import ../step { Step }
import ./exact

fn found_for(recipe: Recipe, allowed: Int = Int.max_value()) -> Reached {
  Reached.of(recipe.rearranged(good_routes(recipe, allowed)) else panic("it can be reached"))
}

test "with any effort, what it finds can be reached, and is no worse than the recipe" (
  seed: u64,
  limit: u8,
) {
  var recipe = drawn(seed, [3, 5, 0, 4, 7, 4, 2, 4, 1, 4])
  recipe.storage_limit_mb = limit
  found = found_for(recipe, each(0, 30_000, Int.max_value()))
  expect found.grade(recipe) <= Reached.of(recipe).grade(recipe)
}

test "a product with 720 orders is given the best of them" {
  steps: List<Step> = [
    :calibrate(90),
    :smooth(3),
    :sharpen(1),
    :shrink(2),
    samples.crop(20, 20, 40, 40),
    :shrink(3),
  ]
  recipe = samples.all_declared(samples.recipe_of([samples.branch("A", 0, steps)]))
  expect found_for(recipe).totals == best_for(recipe).totals
}

fn best_for(recipe: Recipe) -> Reached {
  routes = exact.best_routes(recipe, Int.max_value()) else panic("it has no limit")
  Reached.of(recipe.rearranged(routes) else panic("it can be reached"))
}

test "it finds the best for the samples that can be searched in full" {
  var recipe = each(samples.example(), samples.harbors(), samples.quarters())
  recipe.storage_limit_mb = each(0, 1, 7, 8, 1000, 2000)
  expect found_for(recipe).grade(recipe) == best_for(recipe).grade(recipe)
}
