// What the proofs in plan.stet need along the way.
part of plan

spec fn has_grid_of(recipe: Recipe, branch: Int, row: Row, grid: Grid) -> Bool {
  recipe.branches.get(branch) is some(found)
    and grid == ground.grid_at(recipe.settings.source, found.product.steps, row.place.depth - 1)
}

// A branch that goes through a row goes through its parent, which is the branch's own step.
proof fn parent_is_on_branch(recipe: Recipe, rows: [Row], at: Int, branch: Int) {
  require outline.lays_out(recipe, rows), 0 < at < rows.size
  require recipe.goes_through(branch, rows[at].place)

  spec parent = rows[rows[at].parent]
  claim rows[at].parent < at and parent.place.depth == rows[at].place.depth - 1
  claim recipe.goes_through(branch, parent.place)
  claim if parent.item is :step(step) {
    recipe.branches[branch].product.steps.get(parent.place.depth - 1) == step
  } else {
    parent.item is :source and rows[at].parent == 0 and parent.place.depth == 0
  }

  if branch > parent.place.branch { node_is_shared(recipe, branch, parent.place) }
}

// A row's grid is the one that its steps leave, for any of the branches that go through it.
proof fn grid_follows_branch(recipe: Recipe, rows: [Row], grids: [Grid], at: Int, branch: Int) {
  require outline.lays_out(recipe, rows), are_grids_of(recipe.settings.source, rows, grids)
  require 0 <= at < rows.size, recipe.goes_through(branch, rows[at].place)

  claim has_grid_of(recipe, branch, rows[at], grids[at])
  decreases at

  if at > 0 {
    parent = rows[at].parent
    parent_is_on_branch(recipe, rows, at, branch)
    grid_follows_branch(recipe, rows, grids, parent, branch)
  }
}

proof fn product_is_served(recipe: Recipe, stages: [Stage], branch: Size) {
  require is_plan_of(recipe, stages), branch < recipe.branches.size

  spec product = recipe.branches[branch].product
  claim any stage in stages { serves(recipe, stage, branch, product.steps.size) }

  place = Place { branch, depth: product.steps.size + 1 }
  outline.every_node_has_a_row(recipe, rows_in(stages), place)
  if rows_in(stages).find_where(row => row.place == place) is some(at) {
    ground.product_needs_its_area(recipe.settings.source, product, stages[at].must_read)
  }
}

proof fn parent_is_served(recipe: Recipe, stages: [Stage], at: Int, branch: Size, done: Size) {
  require is_plan_of(recipe, stages), 0 <= at < stages.size
  require serves(recipe, stages[at], branch, done + 1)

  claim any stage in stages { serves(recipe, stage, branch, done) }

  parent_is_on_branch(recipe, rows_in(stages), at, branch)
  parent = stages[at].row.parent
  grid_follows_branch(recipe, rows_in(stages), stages.map(stage => stage.grid), parent, branch)
  steps = recipe.branches[branch].product.steps
  ground.need_goes_back(
    recipe.settings.source,
    steps,
    done,
    stages[parent].must_read,
    stages[at].must_read,
  )
}
