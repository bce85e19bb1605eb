// What it means for a plan to be right, in terms of single pixels and the recipe's own steps.
part of plan

pub spec fn rows_in(stages: [Stage]) -> [Row] { stages.map(stage => stage.row) }

// The rows are the recipe's nodes, the first has the whole scene, and no step is short of pixels.
pub spec fn is_plan_of(recipe: Recipe, stages: [Stage]) -> Bool {
  outline.lays_out(recipe, rows_in(stages))
    and outline.is_tree_shaped(rows_in(stages))
    and stages[0].grid.width == recipe.settings.source.width
    and stages[0].grid.height == recipe.settings.source.height
    and stages[0].receives == stages[0].grid.area()
    and (every at in 1..stages.size { is_supplied(stages[at], stages[stages[at].row.parent]) })
    and (every at in 0..stages.size { reads_nothing_spare(stages, at) })
    and every stage in stages { gives_its_due(stage) and makes_its_product(recipe, stage) }
}

spec fn is_enough(item: Item, grid: Grid, input: Area, output: Area) -> Bool {
  if item is :step(step) {
    reach.is_enough(step, grid, input, output)
  } else {
    input.covers(output)
  }
}

// The row gets its parent's output, which has every pixel that its own output depends on. What the
// parent is said to have to read would be enough for this row too.
spec fn is_supplied(stage: Stage, parent: Stage) -> Bool {
  stage.grid == grid_after(parent.row.item, parent.grid)
    and stage.receives == parent.gives
    and stage.receives.covers(stage.must_read)
    and is_enough(stage.row.item, stage.grid, stage.receives, stage.gives)
    and is_enough(parent.row.item, parent.grid, parent.must_read, stage.must_read)
}

// No border of what a row must read could move inward, since one of its children depends on it.
spec fn reads_nothing_spare(stages: [Stage], at: Int) -> Bool {
  opaque

  stage = stages.get(at) else return false
  stage.row.item is :product(_) or every border: Border {
    any child in at + 1..stages.size {
      (made, received) =
        (stages[child].must_read.pixel_at(border), stage.must_read.pixel_at(border))
      stages[child].row.parent == at
        and if stage.row.item is :step(step) {
          reach.depends_on(step, made, received)
        } else {
          made == received
        }
    }
  }
}

// Only a crop cuts an image down. Any other step makes all that it can of what it receives.
spec fn gives_its_due(stage: Stage) -> Bool {
  match stage.row.item {
    :source => stage.gives == stage.receives
    :step(:crop(_)) | :product(_) => stage.gives == stage.must_read
    :step(step) => reach.is_all(step, stage.grid, stage.receives, stage.gives)
  }
}

spec fn makes_its_product(recipe: Recipe, stage: Stage) -> Bool {
  stage.row.item is not :product(_)
    or (recipe.branches.get(stage.row.place.branch) is some(branch)
      and ground.is_area_of(recipe.settings.source, branch.product, stage.gives))
}

// Whether this is the row that comes after a branch's first `done` steps, and it reads and receives
// every pixel that the branch's product depends on.
spec fn serves(recipe: Recipe, stage: Stage, branch: Int, done: Int) -> Bool {
  recipe.goes_through(branch, stage.row.place)
    and stage.row.place.depth == done + 1
    and ground.has_all_needed(
      recipe.settings.source,
      recipe.branches[branch].product.steps,
      done,
      stage.must_read,
    )
    and stage.receives.covers(stage.must_read)
}

// No product lacks a pixel at any of its steps, however far above it that step is.
pub proof fn no_product_is_short(recipe: Recipe, stages: [Stage], branch: Size, done: Size) {
  require is_plan_of(recipe, stages), branch < recipe.branches.size
  require done <= recipe.branches[branch].product.steps.size

  claim any stage in stages { serves(recipe, stage, branch, done) }
  decreases recipe.branches[branch].product.steps.size - done

  if done == recipe.branches[branch].product.steps.size {
    product_is_served(recipe, stages, branch)
  } else {
    no_product_is_short(recipe, stages, branch, done + 1)
    if stages.find_where(stage => serves(recipe, stage, branch, done + 1)) is some(at) {
      parent_is_served(recipe, stages, at, branch, done)
    }
  }
}
