// Why a Scale stands for all of a product's shrinks, and why their order doesn't matter.
part of scale

proof fn scale_follows_step(before: Scale, after: Scale, steps: [Step]) {
  require steps.size > 0, before.stands_for(steps[..steps.size - 1])

  spec factor = hundredths_of(steps[steps.size - 1])

  require if factor == 100 or before.side.value() >= before.scene_side.value() * max_side {
    after == before
  } else {
    after.side.value() == before.side.value() * factor
      and after.scene_side.value() == before.scene_side.value() * 100
  }

  claim after.stands_for(steps)

  (side, scene_side) = (pixel_side(steps[..steps.size - 1]), 100.power(steps.size - 1))
  prove pixel_side(steps) == side * factor and 100.power(steps.size) == scene_side * 100

  mul_monotonic(100, factor, side)
}

proof fn scale_rounds_alike(scale: Scale, steps: [Step], made: Span, span: Span) {
  require scale.stands_for(steps)
  require just_covers(made, scale.side.value(), span, scale.scene_side.value())

  claim just_covers(made, pixel_side(steps), span, 100.power(steps.size))

  // If the fraction isn't exact, the first pixel covers the whole span.
  (side, scene_side) = (scale.side.value(), scale.scene_side.value())
  if side * 100.power(steps.size) != scene_side * pixel_side(steps) {
    mul_monotonic(span.end, max_side, scene_side)
  }
}

proof fn pixel_side_without(steps: [Step], at: Int) {
  require 0 <= at < steps.size

  claim pixel_side(steps) == pixel_side(steps.without(at)) * hundredths_of(steps[at])

  last = steps.size - 1
  if at < last { pixel_side_without(steps[..last], at) }
}

pub proof fn order_keeps_pixel_side(a: [Step], b: [Step]) {
  require is_permutation(a, b)

  claim pixel_side(a) == pixel_side(b)

  if a.last() is some(last) and b.find(last) is some(at) {
    pixel_side_without(b, at)
    order_keeps_pixel_side(a[..a.size - 1], b.without(at))
  }
}
