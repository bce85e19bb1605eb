import ./samples { branch, crop, recipe_of }

test "the map shows what's needed, what's spare and what was cut off" {
  stages = plan.stages_of(recipe_of([
    branch("A", 0, [crop(0, 0, 100, 50), crop(0, 0, 25, 25)]),
    branch("B", 1, [crop(0, 0, 100, 50), crop(50, 25, 25, 25)]),
  ]))
  var frame = Frame.new((8, 4))
  draw(edit frame, stages[2])
  expect frame.text().lines() == ["██▒▒▒▒··", "▒▒▒▒▒▒··", "········", "········"]
}
