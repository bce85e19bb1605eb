import ./ground { EmptyProduct }
import ./model
import ./samples { Scene, Sketch, branch, crop, forked, recipe_of, sketched, small_source }
import ./step { Step }

fn Area.text(self) -> Text { "{@x.start}..{@x.end} {@y.start}..{@y.end}" }

// What each row must read and what it receives.
fn inputs(recipe: Recipe) -> List<Text> {
  stages_of(recipe).map(stage => "{stage.must_read.text()} of {stage.receives.text()}")
}

test "a shared step must read the rectangle around all that its branches need" {
  expect inputs(forked()) == [
    "0..100 0..100 of 0..100 0..100",
    "8..82 8..52 of 0..100 0..100",
    "8..82 8..52 of 0..100 0..100",
    "10..30 10..30 of 0..100 0..100",
    "10..30 10..30 of 10..30 10..30",
    "50..80 40..50 of 0..100 0..100",
    "50..80 40..50 of 50..80 40..50",
    "0..100 0..100 of 0..100 0..100",
    "0..100 0..100 of 0..100 0..100",
    "0..25 0..25 of 0..25 0..25",
  ]
}

test "an early crop keeps the borders that later steps need" {
  // The window is 5..10 after the shrink, and smoothing needs 4..11 of that, which is 16..44.
  recipe = recipe_of([branch("A", 0, [crop(21, 0, 18, 8), :sharpen(3), :shrink(4), :smooth(1)])])
  expect inputs(recipe)[1..] == [
    "13..47 0..15 of 0..100 0..100",
    "13..47 0..15 of 13..47 0..15",
    "16..44 0..12 of 16..44 0..12",
    "4..11 0..3 of 4..11 0..3",
    "5..10 0..2 of 5..10 0..2",
  ]
}

test "a window that hangs over the scene's edge is cut off there" {
  expect inputs(recipe_of([branch("A", 0, [crop(90, 99, 50, 50)])]))[2]
    .starts_with("90..100 99..100")
}

test "crops that leave nothing are refused" {
  expect stages_of(recipe_of([branch("A", 0, [crop(100, 0, 5, 5)])])) fails EmptyProduct {
    name: "A",
  }

  // These touch, and both would round to the same pixel.
  apart = recipe_of([branch("B", 0, [:shrink(10), crop(0, 0, 5, 5), crop(5, 0, 5, 5)])])
  expect stages_of(apart) fails EmptyProduct { name: "B" }
}

test "a scene needn't be square" {
  (width, height) = each((100, 60), (60, 100))
  steps: List<Step> = [:shrink(4), :smooth(1), crop(40, 40, 100, 100)]
  expect inputs(recipe_of([branch("A", 0, steps)], Source { ..small_source, width, height })) == [
    "36..{width} 36..{height} of 0..{width} 0..{height}",
    "36..{width} 36..{height} of 0..{width} 0..{height}",
    "9..{width / 4} 9..{height / 4} of 0..{width / 4} 0..{height / 4}",
    "10..{width / 4} 10..{height / 4} of 0..{width / 4} 0..{height / 4}",
    "10..{width / 4} 10..{height / 4} of 10..{width / 4} 10..{height / 4}",
  ]
}

test "only a crop cuts an image down, and the other steps work on all that they receive" {
  (step, expected) = each(
    (Step.calibrate(105), "0..100 0..100"),
    (Step.smooth(2), "0..100 0..100"),
    (Step.sharpen(2), "0..100 0..100"),
    (Step.shrink(4), "0..25 0..25"),
    (crop(0, 0, 50, 50), "10..30 10..30"),
  )
  stages = stages_of(recipe_of([branch("A", 0, [step, crop(10, 10, 20, 20)])]))
  expect stages[1].gives.text() == expected
}

fn product_stage(side: step.Side, take steps: List<Step>) -> Stage {
  stages = stages_of(recipe_of([branch("A", 0, steps)], Source {
    ..small_source,
    width: side,
    height: side,
  }))

  stages[stages.size - 1]
}

test "a product's pixel is as wide as all of its shrinks multiplied together, however many" {
  (count, factor, expected) = each(
    (30, Step.shrink(1.01), "1487..2230"),
    (700, Step.shrink(1.01), "1..3"),
    (10_000, Step.shrink(1.01), "0..1"),
    (10_000, Step.shrink(10_000), "0..1"),
    (10_000, Step.shrink(1), "2005..3005"),
  )
  stage = product_stage(12_000, [crop(2005, 2005, 1000, 1000)] + List.filled(count, factor))
  expect stage.gives.text() == "{expected} {expected}"
}

test "a product leaves out a pixel that it receives from beyond the scene's edge" {
  stage = product_stage(999, [:shrink(2), :shrink(1.5)])
  expect stage.gives.text() == "0..333 0..333" and stage.receives.text() == "0..334 0..334"
}

test "each row's areas are just those that following single pixels gives" (
  scene: Scene,
  sketches: List<Sketch>,
) {
  recipe = sketched(scene, sketches)
  stages = stages_of(recipe)
  expected = model.rows_of(recipe)
  expect stages.size == expected.size
  for at, stage in stages {
    expect stage.row.place == expected[at].place
    expect stage.must_read == expected[at].must_read
    expect stage.receives == expected[at].receives and stage.receives.covers(stage.must_read)
    expect stage.gives == expected[at].gives
  }
}
