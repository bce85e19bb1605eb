import ./samples { Sketch, branch, coast, crop, recipe_of, sketched, small_source }
import ./step { Step }

fn Area.text(self) -> Text { "{@x.start}..{@x.end} {@y.start}..{@y.end}" }

// What each row must read and what it receives.
fn inputs(recipe: Recipe) -> List<Text> {
  stages_of(recipe).map(stage => "{stage.must_read.text()} of {stage.receives.text()}")
}

test "a shared step must read the rectangle around all that its branches need" {
  expect inputs(coast()) == [
    "0..100 0..100 of 0..100 0..100",
    "8..82 8..52 of 0..100 0..100",
    "8..82 8..52 of 0..100 0..100",
    "10..30 10..30 of 0..100 0..100",
    "10..30 10..30 of 10..30 10..30",
    "50..80 40..50 of 0..100 0..100",
    "50..80 40..50 of 50..80 40..50",
    "0..100 0..100 of 0..100 0..100",
    "0..100 0..100 of 0..100 0..100",
    "0..25 0..25 of 0..25 0..25",
  ]
}

test "an early crop keeps the borders that later steps need" {
  // The window is 5..10 after the shrink, and smoothing needs 4..11 of that, which is 16..44.
  recipe = recipe_of([branch("A", 0, [crop(21, 0, 18, 8), :sharpen(3), :shrink(4), :smooth(1)])])
  expect inputs(recipe)[1..] == [
    "13..47 0..15 of 0..100 0..100",
    "13..47 0..15 of 13..47 0..15",
    "16..44 0..12 of 16..44 0..12",
    "4..11 0..3 of 4..11 0..3",
    "5..10 0..2 of 5..10 0..2",
  ]
}

test "a window that hangs over the scene's edge is cut off there" {
  expect inputs(recipe_of([branch("A", 0, [crop(90, 99, 50, 50)])]))[2]
    .starts_with("90..100 99..100")
}

test "crops that leave nothing are refused" {
  expect stages_of(recipe_of([branch("A", 0, [crop(100, 0, 5, 5)])])) fails EmptyProduct {
    name: "A",
  }

  // These touch, and both would round to the same pixel.
  apart = recipe_of([branch("B", 0, [:shrink(10), crop(0, 0, 5, 5), crop(5, 0, 5, 5)])])
  expect stages_of(apart) fails EmptyProduct { name: "B" }
}

// The model follows single pixels along the x axis, and does no rounding.

fn touches(step: Step, made: Int, received: Int) -> Bool {
  match step {
    :crop(_) | :calibrate(_) => made == received
    :smooth(radius) | :sharpen(radius) => (made - received).abs() <= radius
    :shrink(factor) => max(made * factor.units, received * 100)
      < min((made + 1) * factor.units, (received + 1) * 100)
  }
}

fn numbers_below(end: Int) -> List<Int> { List.filled_by(end, n => n) }

// The columns that lie on the same ground after the step.
fn same_ground(step: Step, columns: [Int]) -> List<Int> {
  if step is not :shrink(_) { return copy columns }
  numbers_below(small_source.width)
    .filter(made => columns.any(column => touches(step, made, column)))
}

// The columns that the product depends on, in the image that goes into the row at `depth`.
fn needed_columns(steps: [Step], depth: Int) -> List<Int> {
  var images: List<List<Int>> = [numbers_below(small_source.width)]
  var needed = images[0].filter(column => steps.all(step => {
    if step is :crop(window) { window.x <= column < window.x + window.width } else { true }
  }))

  for at, step in steps {
    images.push(same_ground(step, images[at]))
    needed = same_ground(step, needed)
  }

  for at in reverse depth - 1..steps.size {
    needed = images[at].filter(column => needed.any(made => touches(steps[at], made, column)))
  }

  needed
}

test "each row must read just the span of pixels that its products depend on" (
  sketches: List<Sketch>,
) {
  recipe = sketched(sketches)
  for stage in stages_of(recipe)[1..] {
    place = stage.row.place
    var needed = List<Int>()
    for index, each_branch in recipe.branches[place.branch..] {
      if index > 0 and each_branch.shared < place.depth { break }
      needed += needed_columns(each_branch.product.steps, place.depth)
    }

    expect needed.min() == stage.must_read.x.start and needed.max() == stage.must_read.x.end - 1
    expect stage.receives.covers(stage.must_read)
  }
}
