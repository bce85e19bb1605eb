import ../by_hand { Reached, limits_to_try, reachable_from }
import ../samples { arranged, drawn, partly_pinned }

test "at any limit, it finds the best that the keys can reach, with the fewest products reordered" (
  seed: u64,
) {
  lengths: List<Size> = each([4], [4, 3], [3, 2, 3], [2, 0, 3], [2, 2, 1, 2])
  var recipe = drawn(seed, lengths)
  if each(false, true) { recipe = partly_pinned(seed, recipe) }
  reached = reachable_from(recipe)
  for limit in limits_to_try(reached) {
    recipe.settings.storage_limit_mb = limit
    routes = best_routes(recipe, Int.max_value()) else panic("it has no limit")
    found = Reached.of(arranged(recipe, routes))
    expect reached.has(found)
    expect found.grade(recipe) == reached.map(other => other.grade(recipe)).min()
  }
}

test "it gives up when its effort is spent" { expect best_routes(samples.quarters(), 1000) is none }
