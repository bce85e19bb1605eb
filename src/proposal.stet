// Looks for a better arrangement of a night. The searches only suggest one: that it can be reached,
// what it costs and whether that's better are all settled here, as for any other change.
import ./change { Version }
import ./goal { is_better }
import ./night { Night }
import ./recipe { Recipe, Route, is_rearranged, rearranging_spares_pinned }
import ./search/exact
import ./search/local
import ./step { Step }

// The search answers within 5 seconds up to this size.
const max_products = 500
const max_steps = 10

// These are in the units of search/prices.stet. Each lasts a second or two, which leaves room for a
// slower machine. test/propose.py times them.
const exact_effort = 200_000_000
const local_budget = local.Budget.around(100_000_000)

// A product whose steps would change order: its position now, and its steps as proposed.
pub data Reordered { branch: Size, steps: List<Step> }

// `version` is what taking it leads to. `is_best` says that it's certain to be the best possible.
pub data Proposal {
  routes: List<Route>,
  version: Version,
  reordered: List<Reordered>,
  is_best: Bool,
}

pub type Answer = better(Proposal) | none_exists | none_found | too_large

// The title of a proposal, or the notice that takes its place. A search keeps to the pins, so what
// it finds says nothing of the arrangements that don't, and its words have to mention them.
pub fn Answer.verdict(self, pins: Size) -> Text {
  (with_pins, arrangement) = if pins == 0 {
    ("", "arrangement")
  } else {
    (" with {pins.with_noun("pin", "pins")}", "arrangement that keeps to your pins")
  }

  match self {
    :better(proposal) if proposal.is_best => "Best possible{with_pins}"
    :better(_) => "Best found{with_pins}"
    :none_exists => "No {arrangement} is better than this one."
    :none_found => "No better {arrangement} was found."
    :too_large =>
      "Too large to search: the most is {max_products} products of {max_steps} steps each."
  }
}

fn is_within(recipe: Recipe, products: Int, steps: Int) -> Bool {
  recipe.branches.size <= products
    and recipe.branches.all(branch => branch.product.steps.size <= steps)
}

pub spec fn improves_on(proposal: Proposal, now: Night) -> Bool {
  next = proposal.version.night
  is_rearranged(next.recipe, now.recipe, proposal.routes)
    and is_better(next.workload.totals, now.workload.totals, now.recipe.settings.storage_limit_mb)
    and proposal.version.place().depth == 0
    and proposal.reordered == reordered_in(next.recipe, now.recipe, proposal.routes)
}

// Each pinned product is there just as it was, and I'm not asked to check it again.
spec fn spares_pinned(proposal: Proposal, now: Recipe) -> Bool {
  every at, was in now.branches {
    if was.product.is_pinned {
      (any branch in proposal.version.night.recipe.branches { branch.product == was.product })
        and every listed in proposal.reordered { listed.branch != at }
    }
  }
}

pub fn propose(now: Version) -> Answer uses nothing {
  claim if result is :better(proposal) { improves_on(proposal, now.night.value) }
  claim if result is :better(proposal) { spares_pinned(proposal, now.night.recipe) }
  claim (result is :too_large) == not is_within(now.night.recipe, 500, 10)

  recipe = now.night.recipe
  if not is_within(recipe, max_products, max_steps) { return :too_large }

  // Four products of four steps are promised the best, and never take long.
  effort = if is_within(recipe, 4, 4) { Int.max_value() } else { exact_effort }
  best = exact.best_routes(recipe, effort)
  is_best = best is not none
  routes = best else local.good_routes(recipe, local_budget)

  version = now.after(:rearrange(routes)) catch refused {
    panic("the search went wrong: {refused.reason}")
  }

  if not is_better(
    version.night.workload.totals, now.night.workload.totals, recipe.settings.storage_limit_mb,
  ) {
    return if is_best { :none_exists } else { :none_found }
  }

  prove every at, was in recipe.branches {
    if was.product.is_pinned {
      any branch in version.night.recipe.branches { branch.product == was.product }
    }
  } by {
    rearranging_spares_pinned(version.night.recipe, recipe, routes, at)
  }

  :better(Proposal {
    reordered: reordered_in(version.night.recipe, recipe, routes),
    routes,
    version,
    is_best,
  })
}

// They're listed in the order that they run now, as the outline shows them.
fn reordered_in(after: Recipe, before: Recipe, routes: [Route]) -> List<Reordered> {
  proved require is_rearranged(after, before, routes)

  // A product that was left out wouldn't be checked again.
  claim every at, route in routes {
    steps = after.branches[at].product.steps
    steps == before.branches[route.branch].product.steps
      or result.has(Reordered { branch: route.branch, steps })
  }

  claim every product in result {
    before.branches.get(product.branch) is some(was) and was.product.steps != product.steps
  }

  claim every product in result { not before.branches[product.branch].product.is_pinned }

  var found = List<Reordered>()
  for at, route in routes {
    steps = after.branches[at].product.steps
    if steps != before.branches[route.branch].product.steps {
      found.push(Reordered { branch: route.branch, steps })
    }
  }

  found.sorted_by(product => product.branch)
}
