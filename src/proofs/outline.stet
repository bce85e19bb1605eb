// What the proofs in outline.stet need along the way.
part of outline

spec fn is_laid_out_so_far(recipe: Recipe, rows: [Row]) -> Bool {
  rows.size > 0
    and rows[0].item is :source
    and rows[0].parent == 0
    and is_node_of(recipe, rows[0])
    and every at in 1..rows.size { is_in_place(recipe, rows, at) }
}

spec fn is_path_of(recipe: Recipe, rows: [Row], path: [Size], branch: Int) -> Bool {
  path.size > 0 and every depth in 0..path.size {
    path[depth] < rows.size
      and rows[path[depth]].place.depth == depth
      and recipe.goes_through(branch, rows[path[depth]].place)
      and (rows[path[depth]].item is :product(_))
        == (depth == recipe.branches[branch].product.steps.size + 1)
  }
}

spec fn is_same_node(a: Row, b: Row) -> Bool {
  a.item == b.item and a.place == b.place and a.parent == b.parent
}

proof fn earlier_nodes_have_rows(recipe: Recipe, rows: [Row], place: Place, last: Int) {
  require lays_out(recipe, rows), recipe.has_node(place), 0 <= last < rows.size
  require place.branch < rows[last].place.branch
    or (place.branch == rows[last].place.branch and place.depth <= rows[last].place.depth)

  claim any row in rows { row.place == place }

  if rows[last].place != place { earlier_nodes_have_rows(recipe, rows, place, last - 1) }
}
