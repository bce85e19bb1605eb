// Works out which pixels a product is made of, from its own crops and shrinks.
part proofs/ground

import ./area { Area, Axis, Grid, Span }
import ./reach
import ./recipe { Product, Source }
import ./scale { just_covers, pixel_side }
import ./step { Step, max_side }

// The product's crops leave no pixel of the scene.
pub data EmptyProduct { name: Text }

pub fn EmptyProduct.reason(self) -> Text { "the crops of {@name} leave nothing of the scene" }

pub fn scene_grid(source: Source) -> Grid { Grid { width: source.width, height: source.height } }

// The whole scene, at the resolution that the first `done` steps leave.
pub spec fn grid_at(source: Source, steps: [Step], done: Int) -> Grid {
  if done <= 0 or done > steps.size { return Grid { width: source.width, height: source.height } }
  reach.grid_after(steps[done - 1], grid_at(source, steps, done - 1))
}

// Whether a column or a line of the scene is inside every crop among the steps.
spec fn is_kept(source: Source, steps: [Step], axis: Axis, pixel: Int) -> Bool {
  0 <= pixel < (if axis is :x { source.width } else { source.height }) and every step in steps {
    if step is :crop(window) {
      (start, size) = if axis is :x { (window.x, window.width) } else { (window.y, window.height) }
      start <= pixel < start + size
    }
  }
}

// Whether a pixel that the steps leave overlaps the ground that's kept.
spec fn is_on_ground(source: Source, steps: [Step], axis: Axis, pixel: Int) -> Bool {
  (side, scene_side) = (pixel_side(steps), 100.power(steps.size))
  any kept in 0..max_side {
    is_kept(source, steps, axis, kept) and overlap(pixel, side, kept, scene_side)
  }
}

// Whether two pixels of different sizes have any ground in common.
spec fn overlap(a: Int, a_side: Int, b: Int, b_side: Int) -> Bool {
  a * a_side < (b + 1) * b_side and b * b_side < (a + 1) * a_side
}

// Whether the area has all of the product's pixels, and no others.
pub spec fn is_area_of(source: Source, product: Product, area: Area) -> Bool {
  opaque

  every axis: Axis, pixel: Int {
    area.along(axis).has(pixel) == is_on_ground(source, product.steps, axis, pixel)
  }
}

pub spec fn has_same_area(source: Source, a: Product, b: Product) -> Bool {
  opaque

  every area: Area { is_area_of(source, a, area) == is_area_of(source, b, area) }
}

// Whether the product depends on a pixel of the image that its first `done` steps leave.
spec fn is_needed(source: Source, steps: [Step], done: Int, axis: Axis, pixel: Int) -> Bool {
  decreases steps.size - done

  if done < 0 or done >= steps.size { return is_on_ground(source, steps, axis, pixel) }
  grid_at(source, steps, done).area().along(axis).has(pixel) and any made in 0..max_side {
    is_needed(source, steps, done + 1, axis, made) and reach.depends_on(steps[done], made, pixel)
  }
}

pub spec fn has_all_needed(source: Source, steps: [Step], done: Int, area: Area) -> Bool {
  opaque

  every axis: Axis, pixel: Int {
    if is_needed(source, steps, done, axis, pixel) { area.along(axis).has(pixel) }
  }
}

pub spec fn is_empty(source: Source, product: Product) -> Bool {
  opaque

  any axis: Axis {
    every pixel: Int { not is_kept(source, product.steps, axis, pixel) }
  }
}

// A product is the ground inside all of its crops, at the resolution that its shrinks leave. The
// crops are taken first and the shrinks all at once, so that moving a step never changes the
// product.
pub fn product_area(source: Source, product: Product) -> Area {
  claim fails == is_empty(source, product)
  claim if succeeds { is_area_of(source, product, result) }
  claim if succeeds {
    grid_at(source, product.steps, product.steps.size).area().covers(result)
  }

  kept = inside_crops(source, product.steps) else fail EmptyProduct { name: product.name }
  prove every axis: Axis { is_kept(source, product.steps, axis, kept.along(axis).start) }
  area = scale.shrunk_by(product.steps, kept)
  proof covering_pixels_are_on_ground(source, product.steps, :x, kept.x, area.x)
  proof covering_pixels_are_on_ground(source, product.steps, :y, kept.y, area.y)
  area
}

fn inside_crops(source: Source, steps: [Step]) -> Area? {
  claim if result is some(kept) {
    every axis: Axis, pixel: Int {
      kept.along(axis).has(pixel) == is_kept(source, steps, axis, pixel)
    }
  } else {
    any axis: Axis {
      every pixel: Int { not is_kept(source, steps, axis, pixel) }
    }
  }

  var area = scene_grid(source).area()
  for step in steps {
    if step is :crop(window) { area = try area.inside(window) }
  }

  area
}
