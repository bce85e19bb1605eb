import ./recipe { Source }
import ./samples { branch, crop, recipe_of, small_source }

test "the map shows what's needed, what's spare and what was cut off" {
  stages = plan.stages_of(recipe_of([
    branch("A", 0, [crop(0, 0, 100, 50), crop(0, 0, 25, 25)]),
    branch("B", 1, [crop(0, 0, 100, 50), crop(50, 25, 25, 25)]),
  ]))
  var frame = Frame.new((8, 4))
  draw(edit frame, stages[2])
  expect frame.text().lines() == ["██▒▒▒▒··", "▒▒▒▒▒▒··", "········", "········"]
}

test "the map keeps the shape of a scene that isn't square" {
  source = Source { ..small_source, width: 200, height: 100 }
  stages = plan.stages_of(recipe_of([branch("A", 0, [crop(100, 50, 100, 50)])], source))
  var frame = Frame.new((8, 4))
  draw(edit frame, stages[1])
  expect frame.text().lines().first_items(2) == ["▒▒▒▒▒▒▒▒", "▒▒▒▒████"]
  expect frame.text().count("█") == 4 and frame.text().count("▒") == 12
}
