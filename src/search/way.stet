// What the searches have in common: the orders that one product's steps may take, and what they
// cost.
//
// Costs here are in pixels, for one scene.
import ../area { Area, Grid }
import ../goal
import ../ground
import ../reach
import ../recipe { Recipe, Route }
import ../step { Step }
import ../workload

// What a row gives. `grid` is the whole scene at that resolution.
pub data Image { grid: Grid, area: Area } where grid.area().covers(area)

pub fn Image.of_scene(recipe: Recipe) -> Image {
  grid = ground.scene_grid(recipe.source)
  Image { grid, area: grid.area() }
}

pub fn Image.size(self) -> Int { @area.pixels() }

pub fn Image.widened(self, more: Area) -> Image { Image { ..self, area: @area.hull(more) } }

// What a step makes of this image, if the rows below it must read `wanted`.
pub fn Image.after(self, step: Step, wanted: Area) -> Image {
  area = if step is :crop(_) { wanted } else { reach.can_make(step, @grid, @area) }
  Image { grid: reach.grid_after(step, @grid), area }
}

pub fn Image.work_to_make(self, step: Step, output: Image) -> i128 {
  workload.work_of_step(step, @area, output.area)
}

// `reordered` is the number of products whose steps have changed order.
pub data Cost { work: i128, peak: Int, reordered: Int }

// The lower rank is the better one. Peaks up to the ceiling all fit.
pub fn Cost.rank(self, ceiling: Int) -> (Int, i128, Int, Int) {
  (max(@peak, ceiling), @work, @peak, @reordered)
}

// The highest peak that fits.
pub fn ceiling_of(recipe: Recipe) -> Int {
  if recipe.storage_limit_mb == 0 { return Int.max_value() }
  goal.bytes_in(recipe.storage_limit_mb) / recipe.source.bytes_per_pixel
}

// A set of a product's steps, or of a few products, with a bit for each position.
pub type Bits = Int where it >= 0

pub fn bit(position: Size) -> Bits { 1 << position }

// A product that's to be arranged. `waits_for` has, for each step, the earlier ones that it can't
// pass. `product` is its area, which is the same in any order.
pub data Job { branch: Size, steps: List<Step>, waits_for: List<Bits>, scene: Grid, product: Area }

// Every product has to have some pixels, as a night's do.
pub fn jobs_of(recipe: Recipe) -> List<Job> {
  List.filled_by(recipe.branches.size, branch => {
    product = recipe.branches[branch].product
    steps = product.steps
    Job {
      branch,
      steps,
      waits_for: List.filled_by(
        steps.size,
        at => blockers(recipe, steps[..at], steps[at], product.is_pinned),
      ),
      scene: ground.scene_grid(recipe.source),
      product: ground.product_area(recipe.source, product) catch _ { panic("no product is empty") },
    }
  })
}

// No step of a pinned product passes another. Swapping two equal steps would change nothing, so
// they keep their order too.
fn blockers(recipe: Recipe, earlier: [Step], step: Step, is_pinned: Bool) -> Bits {
  var found: Bits = 0
  for at, other in earlier {
    if is_pinned or other == step or not recipe.is_safe_to_swap(other.kind(), step.kind()) {
      found |= bit(at)
    }
  }

  found
}

pub fn Job.own_order(self) -> List<Size> { List.filled_by(@steps.size, at => Size(at)) }

// Whether a step may come next, after those that are done.
pub fn Job.is_ready(self, at: Size, done: Bits) -> Bool {
  (done & bit(at)) == 0 and (@waits_for[at] & ~done) == 0
}

// The steps that may come next.
pub fn Job.ready_after(self, begun: [Size]) -> List<Size> {
  var done: Bits = 0, ready = List<Size>()
  for at in begun { done |= bit(at) }
  for at in 0..@steps.size {
    if @is_ready(at, done) { ready.push(at) }
  }

  ready
}

// The same job, with no order left to it but this one.
pub fn Job.fixed_in(self, order: [Size]) -> Job {
  var fixed = copy self
  for at in 1..order.size { fixed.waits_for[order[at]] |= bit(order[at - 1]) }
  fixed
}

// One order of a product's steps. `needs` has what it must read of the image at each depth, from
// the scene down to the product itself.
pub data Way { branch: Size, order: List<Size>, steps: List<Step>, needs: List<Area> }

pub fn Job.way(self, take order: List<Size>) -> Way {
  steps = order.map(at => @steps[at])
  var grids = List.filled(steps.size + 1, @scene)
  for depth, step in steps { grids[depth + 1] = reach.grid_after(step, grids[depth]) }

  var needs = List.filled(steps.size + 1, @product)
  for depth, step in reverse steps {
    needs[depth] = reach.must_read(step, grids[depth], needs[depth + 1])
  }

  Way { branch: @branch, order, steps, needs }
}

// The cost of the product's own row, which holds no image.
pub fn Way.delivery(self) -> Cost {
  Cost { work: @needs[@steps.size].pixels(), peak: 0, reordered: Int(not @order.is_sorted()) }
}

pub fn Way.route(self, shared: Size) -> Route { Route { branch: @branch, order: @order, shared } }

// The arrangement that the recipe has now.
pub fn routes_as_written(recipe: Recipe) -> List<Route> {
  List.filled_by(recipe.branches.size, at => Route {
    branch: at,
    order: List.filled_by(recipe.branches[at].product.steps.size, step => Size(step)),
    shared: recipe.branches[at].shared,
  })
}
