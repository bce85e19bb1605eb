import ./samples { branch, small_source }

test "branches can't share steps that differ, or that aren't there" {
  first = branch("A", 0, [:calibrate(105), :smooth(2)])
  expect Recipe.of(small_source, [first, branch("B", 1, [:calibrate(105), :smooth(3)])]) is not none
  expect Recipe.of(small_source, [first, branch("B", 2, [:calibrate(105), :smooth(3)])]) is none
  expect Recipe.of(small_source, [first, branch("B", 2, [:calibrate(104), :smooth(2)])]) is none
  expect Recipe.of(small_source, [first, branch("B", 2, [:calibrate(105)])]) is none
  expect Recipe.of(small_source, [branch("B", 1, [:calibrate(105)])]) is none
  expect Recipe.of(small_source, []) is none
}
