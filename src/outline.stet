// Lays a recipe out as rows, one for each node of its tree, in the order that they run.
import ./recipe { Place, Recipe }
import ./step { Step }

pub type Item = source | step(Step) | product(Text)

// `parent` is the position of an earlier row. The source comes first, and has 0 there.
pub data Row {
  item: Item,
  place: Place,
  parent: Size,
  child_count: Size = 0,
  is_last_child: Bool = true,
}

pub spec fn parents_come_first(rows: [Row]) -> Bool {
  rows.size > 0 and every at in 1..rows.size { rows[at].parent < at }
}

pub fn rows_of(recipe: Recipe) -> List<Row> {
  claim parents_come_first(result)

  var rows: List<Row> = [Row { item: :source, place: Place { branch: 0, depth: 0 }, parent: 0 }]

  // The rows from the source down to the latest one.
  var path: List<Size> = [0]
  for index, branch in recipe.branches {
    steps = branch.product.steps
    if index > 0 { rows[path[branch.shared + 1]].is_last_child = false }
    path.truncate(branch.shared + 1)

    for above in branch.shared..=steps.size {
      item: Item = if above < steps.size {
        :step(steps[above])
      } else {
        :product(branch.product.name)
      }

      parent = path[above]
      rows[parent].child_count += 1
      path.push(rows.size)
      rows.push(Row { item, place: Place { branch: index, depth: above + 1 }, parent })
    }
  }

  rows
}

pub fn Item.title(self) -> Text {
  match self {
    :source => "Source"
    :step(step) => step.title()
    :product(name) => "◆ {name}"
  }
}

// The lines to the left of a row. The outline is indented only where it forks, so a long chain of
// steps stays in one column.
pub fn guides(rows: [Row], at: Size) -> Text {
  var pieces = List<Str>(), current = at
  while current > 0 {
    row = rows[current]
    if rows[row.parent].child_count > 1 { pieces.push(guide(current == at, row.is_last_child)) }
    current = row.parent
  }

  pieces.reversed().join("")
}

table guide(starts_branch: Bool, is_last_child: Bool) -> Str {
  true  | false => "├ "
  true  | true  => "└ "
  false | false => "│ "
  false | true  => "  "
}
