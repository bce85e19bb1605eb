// Lemmas about a product's own pixels, and about those that it needs at each step.
part of ground

// Each shrink rounds the grid outward, so it never covers less than the scene.
proof fn grid_covers_scene(source: Source, steps: [Step], done: Int, axis: Axis) {
  require 0 <= done <= steps.size

  claim grid_at(source, steps, done).area().along(axis).end * pixel_side(steps[..done])
    >= scene_grid(source).area().along(axis).end * 100.power(done)

  if done > 0 {
    grid_covers_scene(source, steps, done - 1, axis)
    before = grid_at(source, steps, done - 1).area().along(axis).end
    after = grid_at(source, steps, done).area().along(axis).end
    (factor, side) = (scale.hundredths_of(steps[done - 1]), pixel_side(steps[..done - 1]))
    mul_monotonic(before * 100, after * factor, side)
  }
}

proof fn covering_pixels_overlap(made: Span, side: Int, span: Span, scene_side: Int, pixel: Int) {
  require side >= 1, scene_side >= 1, just_covers(made, side, span, scene_side)

  claim made.has(pixel)
    == any kept in span.start..span.end { overlap(pixel, side, kept, scene_side) }

  if made.has(pixel) {
    kept = max(span.start, pixel * side / scene_side)
    prove overlap(pixel, side, kept, scene_side)
  }
}

proof fn covering_pixels_are_on_ground(
  source: Source,
  steps: [Step],
  axis: Axis,
  kept: Span,
  made: Span,
) {
  require every pixel: Int { kept.has(pixel) == is_kept(source, steps, axis, pixel) }
  require just_covers(made, pixel_side(steps), kept, 100.power(steps.size))

  claim every pixel: Int { made.has(pixel) == is_on_ground(source, steps, axis, pixel) } by {
    covering_pixels_overlap(made, pixel_side(steps), kept, 100.power(steps.size), pixel)
  }

  claim made.end <= grid_at(source, steps, steps.size).area().along(axis).end by {
    prove is_kept(source, steps, axis, kept.end - 1)
    grid_covers_scene(source, steps, steps.size, axis)
  }
}

pub proof fn order_keeps_area(source: Source, a: Product, b: Product) {
  require is_permutation(a.steps, b.steps)

  claim has_same_area(source, a, b)

  permutation_size(a.steps, b.steps)
  scale.order_keeps_pixel_side(a.steps, b.steps)
  prove every axis: Axis, pixel: Int {
    is_kept(source, a.steps, axis, pixel) == is_kept(source, b.steps, axis, pixel)
  }
}

pub proof fn product_needs_its_area(source: Source, product: Product, area: Area) {
  require is_area_of(source, product, area)

  claim has_all_needed(source, product.steps, product.steps.size, area)
}

pub proof fn need_goes_back(source: Source, steps: [Step], done: Int, input: Area, output: Area) {
  require 0 <= done < steps.size, has_all_needed(source, steps, done + 1, output)
  require reach.is_enough(steps[done], grid_at(source, steps, done), input, output)

  claim has_all_needed(source, steps, done, input)
}
