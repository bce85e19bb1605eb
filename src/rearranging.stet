// Puts a whole recipe in another arrangement at once.
part of recipe

// Where one product goes in an arrangement. `branch` is its position now, `order` has the present
// positions of its steps in their new order, and `shared` is as in a Branch.
pub data Route { branch: Size, order: List<Size>, shared: Size }

// Whether the order has each step once, and any two that pass each other are declared safe to swap.
// Those are just the orders that moving one step at a time can lead to.
spec fn is_safe_order(recipe: Recipe, steps: [Step], order: [Size]) -> Bool {
  order.size == steps.size
    and (every at in order { at < steps.size })
    and every later in 0..order.size {
      every earlier in 0..later {
        (a, b) = (order[earlier], order[later])
        a < b or (a > b and recipe.is_safe_to_swap(steps[a].kind(), steps[b].kind()))
      }
    }
}

// Whether the branch has the name, the pin and the steps of the route's product, in the route's
// order. If it's pinned, that's the order that they had.
spec fn follows(branch: Branch, route: Route, before: Recipe) -> Bool {
  before.branches.get(route.branch) is some(was)
    and is_safe_order(before, was.product.steps, route.order)
    and (not was.product.is_pinned or branch.product.steps == was.product.steps)
    and branch.shared == route.shared
    and branch.product.name == was.product.name
    and branch.product.is_pinned == was.product.is_pinned
    and branch.product.steps.size == route.order.size
    and every k in 0..route.order.size {
      branch.product.steps[k] == was.product.steps[route.order[k]]
    }
}

spec fn has_each_once(routes: [Route], count: Int) -> Bool {
  is_permutation(routes.map(route => Int(route.branch)), range_list(0, count))
}

// Every product is there once, by its route, and nothing else has changed.
pub spec fn is_rearranged(after: Recipe, before: Recipe, routes: [Route]) -> Bool {
  keeps_settings(after, before)
    and has_each_once(routes, before.branches.size)
    and after.branches.size == routes.size
    and every at in 0..routes.size { follows(after.branches[at], routes[at], before) }
}

// Returns none if the route isn't one that its product could take.
fn Recipe.branch_along(self, route: Route) -> Branch? {
  claim if result is some(branch) { follows(branch, route, self) }

  product = (try @branches.get(route.branch)).product
  (steps, order) = (product.steps, route.order)
  if order.size != steps.size or order.any(at => at >= steps.size) { return none }
  for later, b in order {
    for a in order[..later] {
      if a == b or (a > b and not @is_safe_to_swap(steps[a].kind(), steps[b].kind())) {
        return none
      }
    }
  }

  moved = Product { ..product, steps: order.map(at => steps[at]) }
  if product.is_pinned and moved.steps != steps { return none }
  Branch { product: moved, shared: route.shared }
}

// Runs the products in the order of the routes. Returns none unless the same could be done by hand:
// by unsharing every step, moving the steps, putting the branches in order and merging them again.
// It also returns none if the steps of a pinned product would change order.
pub fn Recipe.rearranged(self, routes: [Route]) -> Recipe? {
  claim if result is some(after) { is_rearranged(after, self, routes) }

  listed = routes.map(route => Int(route.branch))
  if listed.sorted() != List.filled_by(@branches.size, at => Int(at)) { return none }

  var branches = List<Branch>()
  for route in routes { branches.push(try @branch_along(route)) }
  Recipe.of(copy @settings, branches)
}
