// Why a Scale stands for all of a product's shrinks.
part of scale

proof fn scale_follows_step(before: Scale, after: Scale, steps: [Step]) {
  require steps.size > 0, before.stands_for(steps[..steps.size - 1])

  spec factor = hundredths_of(steps[steps.size - 1])

  require if factor == 100 or before.side.value() >= before.scene_side.value() * max_side {
    after == before
  } else {
    after.side.value() == before.side.value() * factor
      and after.scene_side.value() == before.scene_side.value() * 100
  }

  claim after.stands_for(steps)

  (side, scene_side) = (pixel_side(steps[..steps.size - 1]), 100.power(steps.size - 1))
  prove pixel_side(steps) == side * factor and 100.power(steps.size) == scene_side * 100
  (a, b) = (before.side.value(), before.scene_side.value())
  if a * scene_side == b * side {
    equal_fractions_compare_alike(a, b, side, scene_side, 1, max_side)
    multiply_both_sides(a * scene_side, b * side, factor)
  }

  mul_monotonic(100, factor, side)
}

proof fn equal_fractions_compare_alike(a: Int, b: Int, c: Int, d: Int, m: Int, n: Int) {
  require b >= 1, d >= 1, a * d == b * c

  claim (m * a < n * b) == (m * c < n * d) and (m * a <= n * b) == (m * c <= n * d)

  prove (m * a - n * b) * d == (m * c - n * d) * b by { multiply_both_sides(a * d, b * c, m) }
}

proof fn scale_rounds_alike(scale: Scale, steps: [Step], made: Span, span: Span) {
  require scale.stands_for(steps)
  require just_covers(made, scale.side.value(), span, scale.scene_side.value())

  claim just_covers(made, pixel_side(steps), span, 100.power(steps.size))

  (a, b) = (scale.side.value(), scale.scene_side.value())
  (c, d) = (pixel_side(steps), 100.power(steps.size))
  if a * d == b * c {
    equal_fractions_compare_alike(a, b, c, d, made.start, span.start)
    equal_fractions_compare_alike(a, b, c, d, made.start + 1, span.start)
    equal_fractions_compare_alike(a, b, c, d, made.end - 1, span.end)
    equal_fractions_compare_alike(a, b, c, d, made.end, span.end)
  } else {
    mul_monotonic(span.end, max_side, b)
    mul_monotonic(span.end, max_side, d)
    prove made.start == 0 and made.end == 1
  }
}

proof fn pixel_side_without(steps: [Step], at: Int) {
  require 0 <= at < steps.size

  claim pixel_side(steps) == pixel_side(steps.without(at)) * hundredths_of(steps[at])

  last = steps.size - 1
  if at < last {
    pixel_side_without(steps[..last], at)
    prove steps.without(at)[..last - 1] == steps[..last].without(at)
    prove pixel_side(steps.without(at))
      == pixel_side(steps[..last].without(at)) * hundredths_of(steps[last])
  } else {
    prove steps.without(at) == steps[..last]
  }
}

pub proof fn order_keeps_pixel_side(a: [Step], b: [Step]) {
  require is_permutation(a, b)

  claim pixel_side(a) == pixel_side(b)

  permutation_size(a, b)
  permutation_has_same_items(a, b)
  if a.last() is some(last) and b.find(last) is some(at) {
    pixel_side_without(b, at)
    order_keeps_pixel_side(a[..a.size - 1], b.without(at))
  }
}
