import ./samples { branch, forked, pyramid, recipe_of }

test "a shared step is one row, and the outline is indented where it forks" {
  rows = rows_of(forked())
  lines = List.filled_by(rows.size, at => guides(rows, at) + rows[at].item.title())
  expect lines.join("\n") == """
    Source
    ├ Calibrate 105%
    │ Smooth radius 2
    │ ├ Crop 20×20 at 10,10
    │ │ ◆ Port
    │ └ Crop 30×10 at 50,40
    │   ◆ Farm
    └ Calibrate 105%
      Shrink ÷4
      ◆ Map
    """
  expect rows.map(row => row.parent) == [0, 0, 1, 2, 3, 2, 5, 0, 7, 8]
}

test "a fork may have more than two branches" {
  rows = rows_of(recipe_of(["A", "B", "C"].map(name => branch(name, 0, []))))
  expect List.filled_by(rows.size, at => guides(rows, at)) == ["", "├ ", "├ ", "└ "]
}

test "below six forks, a row says how many it's below" {
  rows = rows_of(pyramid(9))
  lines = List.filled_by(rows.size, at => "|" + guides(rows, at) + rows[at].item.title())
  expect lines[11..].join("\n") == """
    |          ├ ◆ Level 5
    |          └ Shrink ÷2
    |          7├ ◆ Level 6
    |          7└ Shrink ÷2
    |          8├ ◆ Level 7
    |          8└ Shrink ÷2
    |          8  ◆ Level 8
    """
}
