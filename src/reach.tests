fn span(start: area.Edge, end: area.Edge) -> Span { Span { start, end } }

test "smoothing needs a border, except beyond the scene's edge" {
  expect must_read_along(:smooth(3), 100, span(10, 20)) == span(7, 23)
  expect must_read_along(:sharpen(3), 100, span(2, 99)) == span(0, 100)
  expect must_read_along(:smooth(10_000), 1, span(0, 1)) == span(0, 1)
}

test "smoothing uses its border up, except at the scene's edge" {
  expect can_make_along(:smooth(3), 100, span(7, 23)) == span(10, 20)
  expect can_make_along(:smooth(3), 100, span(0, 23)) == span(0, 20)
  expect can_make_along(:smooth(3), 100, span(7, 100)) == span(10, 100)
}

test "shrinking rounds what it reads outward" {
  // Pixels 3 and 4 cover the ground from 7.5 to 12.5.
  expect must_read_along(:shrink(2.5), 100, span(3, 5)) == span(7, 13)
  expect must_read_along(:shrink(4), 100, span(3, 5)) == span(12, 20)

  // The last pixel hangs over the scene's edge.
  expect must_read_along(:shrink(3), 100, span(33, 34)) == span(99, 100)
}

test "shrinking makes only the pixels that it has all of" {
  expect can_make_along(:shrink(2.5), 100, span(6, 14)) == span(3, 5)
  expect can_make_along(:shrink(3), 100, span(95, 100)) == span(32, 34)
}

test "a shrink loses no ground" {
  expect grid_after(:shrink(3), Grid { width: 100, height: 1 }) == Grid { width: 34, height: 1 }
  expect grid_after(:smooth(3), Grid { width: 100, height: 1 }) == Grid { width: 100, height: 1 }
}
