import random
import ../by_hand { Reached, plain_arrangements }
import ../recipe { Source }
import ../samples { arranged, drawn, partly_pinned, pinning }
import ../step { Step }
import ./exact

fn found_for(recipe: Recipe, improving: Int = Int.max_value()) -> Reached {
  Reached.of(arranged(recipe, good_routes(recipe, Budget.around(improving))))
}

test "with any effort, what it finds can be reached, and is no worse than the recipe" (
  seed: u64,
  limit: u8,
) {
  var recipe = drawn(seed, [3, 5, 0, 4, 7, 4, 2, 4, 1, 4])
  if each(false, true) { recipe = partly_pinned(seed, recipe) }
  recipe.settings.storage_limit_mb = limit
  found = found_for(recipe, each(0, 30_000, Int.max_value()))
  expect found.grade(recipe) <= Reached.of(recipe).grade(recipe)
}

test "a product with 720 orders is given the best of them" {
  steps: List<Step> = [
    :calibrate(90),
    :smooth(3),
    :sharpen(1),
    :shrink(2),
    samples.crop(20, 20, 40, 40),
    :shrink(3),
  ]
  recipe = samples.all_declared(samples.recipe_of([samples.branch("A", 0, steps)]))
  expect found_for(recipe).totals == best_for(recipe).totals
}

fn best_for(recipe: Recipe) -> Reached {
  routes = exact.best_routes(recipe, Int.max_value()) else panic("it has no limit")
  Reached.of(arranged(recipe, routes))
}

test "it finds the best for the samples that can be searched in full" {
  var recipe = each(samples.coast(), samples.harbors(), samples.quarters())
  recipe.settings.storage_limit_mb = each(0, 1, 7, 8, 1000, 2000)
  expect found_for(recipe).grade(recipe) == best_for(recipe).grade(recipe)
}

// Sharing the smoothing is the least work, and no one product's move lowers its peak.
test "it finds a fit that takes moving many products, each in its own way" {
  branches = List.filled_by(40, at => samples.branch("P{at}", Int(at > 0), [
    :smooth(7),
    :calibrate(100 + at),
    samples.crop(at, at, 50, 50),
  ]))
  var recipe = samples.all_declared(samples.recipe_of(branches, Source {
    ..samples.small_source,
    bytes_per_pixel: 10_000,
  }))

  recipe.settings.storage_limit_mb = 190
  expect found_for(recipe).totals.peak_storage <= 190_000_000
}

test "it finds the best for the samples, whichever product is pinned" {
  sample = each(samples.coast(), samples.harbors(), samples.quarters())
  var recipe = pinning(sample, [each(0..sample.branches.size)])
  recipe.settings.storage_limit_mb = each(0, 1, 7, 8, 1000, 2000)
  expect found_for(recipe).grade(recipe) == best_for(recipe).grade(recipe)
}

test "if anything fits it finds a fit, and else the lowest peak, in these recipes" {
  seed = u64(each(0..60))
  var recipe = drawn(seed, [3, 4, 2, 4, 3, 3])
  if each(false, true) { recipe = partly_pinned(seed, recipe) }
  recipe.settings.storage_limit_mb = 1
  lowest = best_for(recipe).totals.peak_storage
  expect found_for(recipe).totals.peak_storage == lowest

  recipe.settings.storage_limit_mb = Int(lowest).ceil_div(1_000_000)
  expect found_for(recipe).totals.peak_storage <= recipe.settings.storage_limit_mb * 1_000_000
}

test "on one pattern, it comes within a tenth of the best way to give every product one order" {
  set_time_limit(120s)
  var recipe = samples.drawn_pattern(u64(each(0..40)), 40, 5)
  if each(false, true) { recipe = samples.all_declared(recipe) }
  least = plain_arrangements(recipe).map(plain => plain.totals.work).min()
    else panic("it has its own order")

  // There's as much effort for each product as there is with 500 of them.
  expect found_for(recipe, 8_000_000).totals.work * 10 <= least * 11
}

test "products with the same steps in common needn't be written in one order" {
  var rng = random.new(u64(each(0..3))), branches = copy samples.patterned(40).branches
  for edit each_one in branches { rng.shuffle(edit each_one.product.steps) }
  recipe = samples.all_declared(samples.recipe_of(branches, samples.patterned(1).settings.source))
  expect found_for(recipe, 8_000_000).totals.work * 10
    <= found_for(samples.patterned(40), 8_000_000).totals.work * 11
}
