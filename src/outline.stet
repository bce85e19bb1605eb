// Lays a recipe out as rows, one for each node of its tree, in the order that they run.
part proofs/outline

import ./recipe { Place, Recipe }
import ./step { Step }

pub type Item = source | step(Step) | product(Text)

// `parent` is the position of an earlier row. The source comes first, and has 0 there.
pub data Row {
  item: Item,
  place: Place,
  parent: Size,
  child_count: Size = 0,
  is_last_child: Bool = true,
}

pub spec fn parents_come_first(rows: [Row]) -> Bool {
  rows.size > 0 and rows[0].parent == 0 and every at in 1..rows.size { rows[at].parent < at }
}

// Whether the row is a node of the recipe, and has that node's own step or product.
pub spec fn is_node_of(recipe: Recipe, row: Row) -> Bool {
  if not recipe.has_node(row.place) { return false }
  product = recipe.branches[row.place.branch].product
  match row.item {
    :source => row.place.depth == 0
    :step(step) => product.steps.get(row.place.depth - 1) == step
    :product(name) => row.place.depth == product.steps.size + 1 and name == product.name
  }
}

// A branch runs to its product, and then the next one starts below the steps that it shares.
spec fn runs_next(recipe: Recipe, before: Row, row: Row) -> Bool {
  if before.item is :product(_) {
    row.place.branch == before.place.branch + 1
      and recipe.branches.get(row.place.branch) is some(branch)
      and row.place.depth == branch.shared + 1
  } else {
    row.place.branch == before.place.branch and row.place.depth == before.place.depth + 1
  }
}

// Whether `parent` is the node just above the row, on the row's own branch.
spec fn is_just_above(recipe: Recipe, parent: Row, row: Row) -> Bool {
  parent.item is not :product(_)
    and parent.place.depth + 1 == row.place.depth
    and recipe.goes_through(row.place.branch, parent.place)
}

spec fn is_in_place(recipe: Recipe, rows: [Row], at: Int) -> Bool {
  0 < at < rows.size
    and rows[at].parent < at
    and is_node_of(recipe, rows[at])
    and runs_next(recipe, rows[at - 1], rows[at])
    and is_just_above(recipe, rows[rows[at].parent], rows[at])
    and (rows[at - 1].item is :product(_) or rows[at].parent == at - 1)
}

// The rows are the recipe's nodes, from the source to the last product, with none left out.
pub spec fn lays_out(recipe: Recipe, rows: [Row]) -> Bool {
  rows.size > 1
    and rows[0].item is :source
    and is_node_of(recipe, rows[0])
    and rows[rows.size - 1].item is :product(_)
    and rows[rows.size - 1].place.branch == recipe.branches.size - 1
    and every at in 1..rows.size { is_in_place(recipe, rows, at) }
}

// Whether any row from `first` on reads the output of the row at `parent`.
pub spec fn has_child_from(rows: [Row], parent: Int, first: Int) -> Bool {
  any at in max(first, 1)..rows.size { rows[at].parent == parent }
}

spec fn marks_last_children(rows: [Row]) -> Bool {
  every at in 1..rows.size {
    rows[at].is_last_child == not has_child_from(rows, rows[at].parent, at + 1)
  }
}

// The source is the root, the products are the leaves, and each parent's last child is marked.
pub spec fn is_tree_shaped(rows: [Row]) -> Bool {
  parents_come_first(rows) and marks_last_children(rows) and every at, row in rows {
    (row.item is :source) == (at == 0)
      and (row.item is :product(_)) == not has_child_from(rows, at, at + 1)
  }
}

pub fn rows_of(recipe: Recipe) -> List<Row> {
  claim never panics
  claim lays_out(recipe, result)
  claim is_tree_shaped(result)

  var rows = list_nodes(recipe)
  count_children(edit rows)
  rows
}

fn list_nodes(recipe: Recipe) -> List<Row> {
  claim lays_out(recipe, result) and parents_come_first(result)
  claim every row in result { row.child_count == 0 }

  var rows: List<Row> = [Row { item: :source, place: Place { branch: 0, depth: 0 }, parent: 0 }]

  // The rows from the source down to the latest one.
  var path: List<Size> = [0]
  for index, branch in recipe.branches {
    invariant is_laid_out_so_far(recipe, rows)
    invariant if index == 0 {
      rows.size == 1 and path.size == 1
    } else {
      rows[rows.size - 1].item is :product(_)
        and rows[rows.size - 1].place.branch == index - 1
        and path.size == recipe.branches[index - 1].product.steps.size + 2
    }

    steps = branch.product.steps
    path.truncate(branch.shared + 1)

    for above in branch.shared..steps.size + 1 {
      invariant path.size == above + 1 and is_path_of(recipe, rows, path, index)
      invariant if above == branch.shared and index > 0 {
        rows[rows.size - 1].item is :product(_) and rows[rows.size - 1].place.branch == index - 1
      } else {
        path[above] == rows.size - 1 and rows[rows.size - 1].place.branch == index
      }

      item: Item = if above < steps.size {
        :step(steps[above])
      } else {
        :product(branch.product.name)
      }

      parent = path[above]
      path.push(rows.size)
      rows.push(Row { item, place: Place { branch: index, depth: above + 1 }, parent })
    }
  }

  rows
}

// Going backward, a row is the last child if its parent has none counted yet.
fn count_children(edit rows: [Row]) {
  proved require parents_come_first(rows) and every row in rows { row.child_count == 0 }

  claim marks_last_children(rows)
  claim every at in 0..rows.size { is_same_node(rows[at], (old rows)[at]) }

  for at in reverse 1..rows.size {
    invariant every i in 0..rows.size {
      (rows[i].child_count > 0) == has_child_from(old rows, i, at)
    }

    invariant every row in rows { row.child_count <= rows.size - at }
    invariant every i in at..rows.size {
      rows[i].is_last_child == not has_child_from(old rows, rows[i].parent, i + 1)
    }

    parent = rows[at].parent
    rows[at].is_last_child = rows[parent].child_count == 0
    rows[parent].child_count += 1
  }
}

// No step or product is left out.
pub proof fn every_node_has_a_row(recipe: Recipe, rows: [Row], place: Place) {
  require lays_out(recipe, rows), recipe.has_node(place)

  claim any row in rows { row.place == place }

  earlier_nodes_have_rows(recipe, rows, place, rows.size - 1)
}

pub fn Item.title(self) -> Text {
  match self {
    :source => "Source"
    :step(step) => step.title()
    :product(name) => "◆ {name}"
  }
}

// More lines than this would leave too little room for a row's title.
const max_guides = 6

// The lines to the left of a row. The outline is indented only where it forks, so a long chain of
// steps stays in one column. A row that's below too many forks has their number in place of some.
pub fn guides(rows: [Row], at: Size) -> Text {
  var pieces = List<Str>(), current = at
  while current > 0 {
    row = rows[current]
    if rows[row.parent].child_count > 1 { pieces.push(guide(current == at, row.is_last_child)) }
    current = row.parent
  }

  pieces.reverse()
  if pieces.size <= max_guides { return pieces.join("") }
  pieces[..max_guides - 2].join("") + "{pieces.size}".pad_start(3) + pieces[pieces.size - 1]
}

table guide(starts_branch: Bool, is_last_child: Bool) -> Str {
  true  | false => "├ "
  true  | true  => "└ "
  false | false => "│ "
  false | true  => "  "
}
