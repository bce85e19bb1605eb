// Works out the areas that pass through a recipe: backward from the products, what each step must
// read, and then forward from the source, what each one receives.
part supply

import ./area { Area, Grid }
import ./ground { product_area, scene_grid }
import ./outline { Item, Row }
import ./reach
import ./recipe { Recipe, Source }

// A row of the outline with its areas. `must_read` and `receives` are on `grid`, and `gives` is on
// the grid that the step leaves.
pub data Stage { row: Row, grid: Grid, must_read: Area, receives: Area, gives: Area }

fn grid_after(item: Item, grid: Grid) -> Grid {
  if item is :step(step) { reach.grid_after(step, grid) } else { grid }
}

// The grid of each row's input.
fn grids_of(source: Source, rows: [Row]) -> List<Grid> {
  proved require outline.parents_come_first(rows)

  claim result.size == rows.size and result[0] == scene_grid(source)
  claim every at in 1..rows.size {
    result[at] == grid_after(rows[rows[at].parent].item, result[rows[at].parent])
  }

  var grids: List<Grid> = [scene_grid(source)]
  for at in 1..rows.size {
    parent = rows[at].parent
    grids.push(grid_after(rows[parent].item, grids[parent]))
  }

  grids
}

fn input_for(item: Item, grid: Grid, wanted: Area) -> Area {
  require grid_after(item, grid).area().covers(wanted)

  if item is :step(step) { reach.must_read(step, grid, wanted) } else { wanted }
}

// A crop keeps what's wanted below it, which may be more than its window, since a later step may
// need a border. Any other step works on all that it receives.
fn output_of(item: Item, grid: Grid, received: Area, wanted: Area) -> Area {
  proved require grid_after(item, grid).area().covers(wanted)
  proved require grid.area().covers(received) and received.covers(input_for(item, grid, wanted))

  claim result.covers(wanted) and grid_after(item, grid).area().covers(result)
  claim is_enough(item, grid, received, result)
  claim match item {
    :source => result == received
    :step(:crop(_)) | :product(_) => result == wanted
    :step(step) => reach.is_all(step, grid, received, result)
  }

  match item {
    :source => received
    :step(:crop(_)) | :product(_) => wanted
    :step(step) => reach.can_make(step, grid, received)
  }
}

// What's wanted from a row, and what it must read to make that.
data Need { wanted: Area, must_read: Area }

// Works backward from the products. A row's children come after it, so by the time that this
// reaches a row, they've all said what they want from it.
fn needs_of(rows: [Row], grids: [Grid], products: [Area]) -> List<Need> {
  proved require grids.size == rows.size and outline.is_tree_shaped(rows)

  claim result.size == rows.size
  claim every at in 0..rows.size { is_need_of(result[at], rows[at], grids[at], products) }
  claim every at in 1..rows.size { result[rows[at].parent].wanted.covers(result[at].must_read) }

  var asked: List<Area?> = List.filled(rows.size, none)
  var needs = grids.map(grid => Need { wanted: grid.area(), must_read: grid.area() })
  for at, row in reverse rows {
    invariant every i in at..rows.size { is_need_of(needs[i], rows[i], grids[i], products) }
    invariant every i in 0..at {
      (asked[i] is not none) == outline.has_child_from(rows, i, at)
    }

    invariant every i in max(at, 1)..rows.size {
      if rows[i].parent >= at {
        needs[rows[i].parent].wanted.covers(needs[i].must_read)
      } else {
        asked[rows[i].parent] is some(area) and area.covers(needs[i].must_read)
      }
    }

    if row.item is :product(_) { widen(edit asked[at], products[row.place.branch]) }
    wanted = asked[at] else panic("every step leads to a product")
    needs[at] = Need { wanted, must_read: input_for(row.item, grids[at], wanted) }
    widen(edit asked[row.parent], needs[at].must_read)
  }

  needs
}

fn widen(edit asked: Area?, more: Area) { asked = more.hull(asked else more) }

spec fn is_need_of(need: Need, row: Row, grid: Grid, products: [Area]) -> Bool {
  grid_after(row.item, grid).area().covers(need.wanted)
    and need.must_read == input_for(row.item, grid, need.wanted)
    and (row.item is not :product(_) or products.get(row.place.branch) == need.wanted)
}

// `products` has the area of each branch's product.
fn plan_rows(source: Source, rows: [Row], products: [Area]) -> List<Stage> {
  proved require outline.is_tree_shaped(rows)

  // No step is short of pixels, and every product is made in full.
  claim result.size == rows.size and every at in 0..rows.size { result[at].row == rows[at] }
  claim result[0].grid == scene_grid(source) and result[0].receives == result[0].grid.area()
  claim every stage in result { gives_its_due(stage) }
  claim every at in 1..rows.size { is_supplied(result[at], result[rows[at].parent]) }
  claim every at in 0..rows.size {
    if rows[at].item is :product(_) { result[at].gives == products[rows[at].place.branch] }
  }

  grids = grids_of(source, rows)
  needs = needs_of(rows, grids, products)
  var stages = List<Stage>()
  for at, row in rows {
    invariant stages.size == at
    invariant every i in 0..at {
      stages[i].row == rows[i]
        and stages[i].grid == grids[i]
        and stages[i].must_read == needs[i].must_read
        and gives_its_due(stages[i])
        and stages[i].gives.covers(needs[i].wanted)
        and grid_after(rows[i].item, grids[i]).area().covers(stages[i].gives)
    }

    invariant if at > 0 { stages[0].receives == scene_grid(source).area() }
    invariant every i in 1..at { is_supplied(stages[i], stages[rows[i].parent]) }

    grid = grids[at]
    receives = if at == 0 { grid.area() } else { stages[row.parent].gives }
    gives = output_of(row.item, grid, receives, needs[at].wanted)
    stages.push(Stage { row, grid, must_read: needs[at].must_read, receives, gives })
  }

  stages
}

pub fn stages_of(recipe: Recipe) -> List<Stage> {
  claim if succeeds {
    is_plan_of(recipe, result) and outline.is_tree_shaped(rows_in(result))
  }

  claim fails == any branch in recipe.branches { ground.is_empty(recipe.source, branch.product) }

  products = recipe.branches.map(branch => product_area(recipe.source, branch.product))
  plan_rows(recipe.source, outline.rows_of(recipe), products)
}
