// One product as the searches see it: the orders that its steps may take, and the areas that it
// needs in each.
import ../area { Area, Grid }
import ../ground
import ../reach
import ../recipe { Recipe, Route }
import ../step { Step }
import ./cost { Cost }

// A set of a product's steps, or of a few products, with a bit for each position.
pub type Bits = Int where it >= 0

pub fn bit(position: Size) -> Bits { 1 << position }

// A product that's to be arranged, in an order that's still open. `branch` is its position in the
// recipe, by which every part of the search knows it. `waits_for` has, for each step, the earlier
// ones that it can't pass. `product` is its area, which is the same in any order.
pub data Job { branch: Size, steps: List<Step>, waits_for: List<Bits>, scene: Grid, product: Area }

// Every product has to have some pixels, as a night's do.
pub fn jobs_of(recipe: Recipe) -> List<Job> {
  List.filled_by(recipe.branches.size, branch => {
    product = recipe.branches[branch].product
    steps = product.steps
    Job {
      branch,
      steps,
      waits_for: List.filled_by(
        steps.size,
        at => blockers(recipe, steps[..at], steps[at], product.is_pinned),
      ),
      scene: ground.scene_grid(recipe.settings.source),
      product: ground.product_area(recipe.settings.source, product) catch _ {
        panic("no product is empty")
      },
    }
  })
}

// No step of a pinned product passes another. Swapping two equal steps would change nothing, so
// they keep their order too.
fn blockers(recipe: Recipe, earlier: [Step], step: Step, is_pinned: Bool) -> Bits {
  var found: Bits = 0
  for at, other in earlier {
    if is_pinned or other == step or not recipe.is_safe_to_swap(other.kind(), step.kind()) {
      found |= bit(at)
    }
  }

  found
}

pub fn Job.own_order(self) -> List<Size> { List.filled_by(@steps.size, at => Size(at)) }

// Whether a step may come next, after those that are done.
pub fn Job.is_ready(self, at: Size, done: Bits) -> Bool {
  (done & bit(at)) == 0 and (@waits_for[at] & ~done) == 0
}

// The steps that may come next.
pub fn Job.ready_after(self, begun: [Size]) -> List<Size> {
  var done: Bits = 0, ready = List<Size>()
  for at in begun { done |= bit(at) }
  for at in 0..@steps.size {
    if @is_ready(at, done) { ready.push(at) }
  }

  ready
}

// The same job, with no order left to it but this one.
pub fn Job.fixed_in(self, order: [Size]) -> Job {
  var fixed = copy self
  for at in 1..order.size { fixed.waits_for[order[at]] |= bit(order[at - 1]) }
  fixed
}

// A job with its steps in one order, which `order` gives as their written positions. `needs` has
// what it must read of the image at each depth, from the scene down to the product itself.
pub data Chain { branch: Size, order: List<Size>, steps: List<Step>, needs: List<Area> }

pub fn Job.chain(self, take order: List<Size>) -> Chain {
  steps = order.map(at => @steps[at])
  var grids = List.filled(steps.size + 1, @scene)
  for depth, step in steps { grids[depth + 1] = reach.grid_after(step, grids[depth]) }

  var needs = List.filled(steps.size + 1, @product)
  for depth, step in reverse steps {
    needs[depth] = reach.must_read(step, grids[depth], needs[depth + 1])
  }

  Chain { branch: @branch, order, steps, needs }
}

// The cost of the product's own row, which holds no image.
pub fn Chain.delivery(self) -> Cost {
  Cost { work: @needs[@steps.size].pixels(), peak: 0, reordered: Int(not @order.is_sorted()) }
}

pub fn Chain.route(self, shared: Size) -> Route { Route { branch: @branch, order: @order, shared } }

// The arrangement that the recipe has now.
pub fn routes_as_written(recipe: Recipe) -> List<Route> {
  List.filled_by(recipe.branches.size, at => Route {
    branch: at,
    order: List.filled_by(recipe.branches[at].product.steps.size, step => Size(step)),
    shared: recipe.branches[at].shared,
  })
}
