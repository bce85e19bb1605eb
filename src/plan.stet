// Works out the areas that pass through a recipe: backward from the products, what each step must
// read, and then forward from the source, what each one receives.
part proofs/plan, supply

import ./area { Area, Border, Grid, widen }
import ./ground { product_area, scene_grid }
import ./outline { Item, Row }
import ./reach
import ./recipe { Place, Recipe, Source, node_is_shared }

// A row of the outline with its areas. `must_read` and `receives` are on `grid`, and `gives` is on
// the grid that the step leaves.
pub data Stage { row: Row, grid: Grid, must_read: Area, receives: Area, gives: Area }

fn grid_after(item: Item, grid: Grid) -> Grid {
  if item is :step(step) { reach.grid_after(step, grid) } else { grid }
}

spec fn are_grids_of(source: Source, rows: [Row], grids: [Grid]) -> Bool {
  outline.parents_come_first(rows)
    and grids.size == rows.size
    and grids[0] == scene_grid(source)
    and every at in 1..rows.size {
      grids[at] == grid_after(rows[rows[at].parent].item, grids[rows[at].parent])
    }
}

// The grid of each row's input.
fn grids_of(source: Source, rows: [Row]) -> List<Grid> {
  proved require outline.parents_come_first(rows)

  claim are_grids_of(source, rows, result)

  var grids: List<Grid> = [scene_grid(source)]
  for at in 1..rows.size {
    parent = rows[at].parent
    grids.push(grid_after(rows[parent].item, grids[parent]))
  }

  grids
}

fn input_for(item: Item, grid: Grid, wanted: Area) -> Area {
  require grid_after(item, grid).area().covers(wanted)

  if item is :step(step) { reach.must_read(step, grid, wanted) } else { wanted }
}

// A crop keeps what's wanted below it, which may be more than its window, since a later step may
// need a border. Any other step works on all that it receives.
fn output_of(item: Item, grid: Grid, received: Area, wanted: Area) -> Area {
  proved require grid_after(item, grid).area().covers(wanted)
  proved require grid.area().covers(received) and received.covers(input_for(item, grid, wanted))

  claim never panics
  claim result.covers(wanted) and grid_after(item, grid).area().covers(result)
  claim is_enough(item, grid, received, result)
  claim match item {
    :source => result == received
    :step(:crop(_)) | :product(_) => result == wanted
    :step(step) => reach.is_all(step, grid, received, result)
  }

  match item {
    :source => received
    :step(:crop(_)) | :product(_) => wanted
    :step(step) => reach.can_make(step, grid, received)
  }
}

// What's wanted from a row, and what it must read to make that.
data Need { wanted: Area, must_read: Area }

// Works backward from the products. A row's children come after it, so by the time that this
// reaches a row, they've all said what they want from it.
fn needs_of(rows: [Row], grids: [Grid], products: [Area]) -> List<Need> {
  proved require grids.size == rows.size and outline.is_tree_shaped(rows)
  proved require every at in 1..rows.size {
    grids[at] == grid_after(rows[rows[at].parent].item, grids[rows[at].parent])
  }

  proved require every at, row in rows {
    if row.item is :product(_) {
      products.get(row.place.branch) is some(product) and grids[at].area().covers(product)
    }
  }

  claim never panics
  claim result.size == rows.size
  claim every at in 0..rows.size { is_need_of(result[at], rows[at], grids[at], products) }
  claim every at in 1..rows.size { result[rows[at].parent].wanted.covers(result[at].must_read) }
  claim every at in 0..rows.size {
    rows[at].item is :product(_) or is_asked_for(rows, result, at, at + 1, result[at].wanted)
  }

  var asked: List<Area?> = List.filled(rows.size, none)
  var needs = grids.map(grid => Need { wanted: grid.area(), must_read: grid.area() })
  for at, row in reverse rows {
    // The rows from `at` on are settled, and `asked` has what they want of the earlier ones.
    invariant every i in at..rows.size { is_need_of(needs[i], rows[i], grids[i], products) }
    invariant every i in 0..at {
      (asked[i] is not none) == outline.has_child_from(rows, i, at)
    }

    invariant every i in 0..at {
      if asked[i] is some(area) { grid_after(rows[i].item, grids[i]).area().covers(area) }
    }

    invariant every i in 0..at {
      if asked[i] is some(area) { is_asked_for(rows, needs, i, at, area) }
    }

    invariant every i in max(at, 1)..rows.size {
      if rows[i].parent >= at {
        needs[rows[i].parent].wanted.covers(needs[i].must_read)
      } else {
        asked[rows[i].parent] is some(area) and area.covers(needs[i].must_read)
      }
    }

    if row.item is :product(_) { widen(edit asked[at], products[row.place.branch]) }
    wanted = asked[at] else panic("every step leads to a product")
    needs[at] = Need { wanted, must_read: input_for(row.item, grids[at], wanted) }
    widen(edit asked[row.parent], needs[at].must_read)
  }

  needs
}

// Each border of the area is that of what a child of `parent`, from `first` on, must read.
spec fn is_asked_for(rows: [Row], needs: [Need], parent: Int, first: Int, area: Area) -> Bool {
  every border: Border {
    any child in max(first, 1)..min(rows.size, needs.size) {
      rows[child].parent == parent
        and needs[child].must_read.pixel_at(border) == area.pixel_at(border)
    }
  }
}

spec fn is_need_of(need: Need, row: Row, grid: Grid, products: [Area]) -> Bool {
  grid_after(row.item, grid).area().covers(need.wanted)
    and need.must_read == input_for(row.item, grid, need.wanted)
    and (row.item is not :product(_) or products.get(row.place.branch) == need.wanted)
}

// `products` has the area of each branch's product.
fn plan_rows(recipe: Recipe, rows: [Row], products: [Area]) -> List<Stage> {
  proved require outline.lays_out(recipe, rows) and outline.is_tree_shaped(rows)
  proved require products.size == recipe.branches.size and every i, branch in recipe.branches {
    steps = branch.product.steps
    ground.grid_at(recipe.settings.source, steps, steps.size).area().covers(products[i])
  }

  claim never panics

  // No step is short of pixels, and every product is made in full.
  claim result.size == rows.size and every at in 0..rows.size { result[at].row == rows[at] }
  claim result[0].grid == scene_grid(recipe.settings.source)
    and result[0].receives == result[0].grid.area()
  claim every stage in result { gives_its_due(stage) }
  claim every at in 0..rows.size { reads_nothing_spare(result, at) }
  claim every at in 1..rows.size { is_supplied(result[at], result[rows[at].parent]) }
  claim every at in 0..rows.size {
    if rows[at].item is :product(_) { result[at].gives == products[rows[at].place.branch] }
  }

  grids = grids_of(recipe.settings.source, rows)
  prove every at in 0..rows.size {
    has_grid_of(recipe, rows[at].place.branch, rows[at], grids[at])
  } by {
    grid_follows_branch(recipe, rows, grids, at, rows[at].place.branch)
  }

  needs = needs_of(rows, grids, products)
  var stages = List<Stage>()
  for at, row in rows {
    invariant stages.size == at
    invariant every i in 0..at {
      stages[i].row == rows[i]
        and stages[i].grid == grids[i]
        and stages[i].must_read == needs[i].must_read
        and gives_its_due(stages[i])
        and stages[i].gives.covers(needs[i].wanted)
        and grid_after(rows[i].item, grids[i]).area().covers(stages[i].gives)
    }

    // A parent gives at least what's wanted of it, so each row so far has had enough.
    invariant every i in 1..at { is_supplied(stages[i], stages[rows[i].parent]) }

    grid = grids[at]
    receives = if at == 0 { grid.area() } else { stages[row.parent].gives }
    gives = output_of(row.item, grid, receives, needs[at].wanted)
    prove if at > 0 {
      parent = stages[row.parent]
      is_enough(parent.row.item, parent.grid, parent.must_read, needs[at].must_read)
    } by {
      prove is_need_of(needs[row.parent], rows[row.parent], grids[row.parent], products)
    }

    stages.push(Stage { row, grid, must_read: needs[at].must_read, receives, gives })
  }

  stages
}

pub fn stages_of(recipe: Recipe) -> List<Stage> {
  claim never panics
  claim if succeeds { is_plan_of(recipe, result) }

  claim fails
    == any branch in recipe.branches { ground.is_empty(recipe.settings.source, branch.product) }

  products = recipe.branches.map(branch => product_area(recipe.settings.source, branch.product))
  plan_rows(recipe, outline.rows_of(recipe), products)
}
