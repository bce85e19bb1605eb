// How far each step reaches: which pixels it must read to make an area, and which it can make from
// an area. Both axes work alike, so each rule is written for one.
import ./area { Area, Border, Grid, Span }
import ./step { Side, Step }

// Whether a pixel that the step makes depends on a pixel that it receives.
pub spec fn depends_on(step: Step, made: Int, received: Int) -> Bool {
  match step {
    :crop(_) | :calibrate(_) => received == made
    :smooth(radius) | :sharpen(radius) => made - radius <= received <= made + radius
    // The two pixels overlap on the ground, however slightly.
    :shrink(factor) =>
      made * factor.units < (received + 1) * 100 and received * 100 < (made + 1) * factor.units
  }
}

// Whether `input` has every pixel that any pixel of `output` depends on. There are none to have
// beyond the scene's edge, which is at `side`.
pub spec fn is_enough_along(step: Step, side: Int, input: Span, output: Span) -> Bool {
  every made in output.start..output.end {
    every received in 0..side {
      if depends_on(step, made, received) { input.start <= received < input.end }
    }
  }
}

pub spec fn is_enough(step: Step, grid: Grid, input: Area, output: Area) -> Bool {
  is_enough_along(step, grid.width, input.x, output.x)
    and is_enough_along(step, grid.height, input.y, output.y)
}

// Whether `output` has every pixel that can be made from `input` alone.
spec fn is_all_along(step: Step, side: Side, input: Span, output: Span) -> Bool {
  every made in 0..side_after(step, side) {
    output.has(made)
      or any received in 0..side { depends_on(step, made, received) and not input.has(received) }
  }
}

pub spec fn is_all(step: Step, grid: Grid, input: Area, output: Area) -> Bool {
  opaque

  is_all_along(step, grid.width, input.x, output.x)
    and is_all_along(step, grid.height, input.y, output.y)
}

// A pixel that hangs over the scene's edge counts.
spec fn is_side_after(step: Step, side: Int, after: Int) -> Bool {
  :shrink(factor) = step else return after == side
  depends_on(step, after - 1, side - 1) and after * factor.units >= side * 100
}

fn side_after(step: Step, side: Side) -> Side {
  claim is_side_after(step, side, result)

  if step is :shrink(factor) { (side * 100).ceil_div(factor.units) } else { side }
}

pub fn grid_after(step: Step, grid: Grid) -> Grid {
  claim never panics
  claim is_side_after(step, grid.width, result.width)
    and is_side_after(step, grid.height, result.height)

  Grid { width: side_after(step, grid.width), height: side_after(step, grid.height) }
}

fn must_read_along(step: Step, side: Side, wanted: Span) -> Span {
  require wanted.end <= side_after(step, side)

  claim never panics
  claim is_enough_along(step, side, result, wanted) and result.end <= side

  // It asks for no more than that, since the pixels at both ends are needed.
  claim depends_on(step, wanted.start, result.start)
  claim depends_on(step, wanted.end - 1, result.end - 1)

  match step {
    :crop(_) | :calibrate(_) => wanted
    :smooth(radius) | :sharpen(radius) => Span {
      start: max(wanted.start - radius, 0),
      end: min(wanted.end + radius, side),
    }
    :shrink(factor) => Span {
      start: wanted.start * factor.units / 100,
      end: min((wanted.end * factor.units).ceil_div(100), side),
    }
  }
}

// The area that a step must read in order to make `wanted`. `grid` is that of its input.
pub fn must_read(step: Step, grid: Grid, wanted: Area) -> Area {
  claim is_enough(step, grid, result, wanted)
  claim every border: Border {
    depends_on(step, wanted.pixel_at(border), result.pixel_at(border))
  }

  Area {
    x: must_read_along(step, grid.width, wanted.x),
    y: must_read_along(step, grid.height, wanted.y),
  }
}

fn can_make_along(step: Step, side: Side, received: Span) -> Span {
  proved require received.end <= side

  claim is_enough_along(step, side, received, result)
  claim is_all_along(step, side, received, result) by {
    // A pixel that's left out lacks the first or the last pixel that it would have to read.
    prove every made in 0..side_after(step, side) {
      needed = must_read_along(step, side, Span { start: made, end: made + 1 })
      depends_on(step, made, needed.start)
        and depends_on(step, made, needed.end - 1)
        and (result.has(made) or not received.has(needed.start) or not received.has(needed.end - 1))
    }
  }

  match step {
    :crop(_) | :calibrate(_) => received
    :smooth(radius) | :sharpen(radius) => Span {
      start: if received.start == 0 { 0 } else { received.start + radius },
      end: if received.end == side { side } else { received.end - radius },
    }
    :shrink(factor) => Span {
      start: (received.start * 100).ceil_div(factor.units),
      end: if received.end == side {
        side_after(step, side)
      } else {
        received.end * 100 / factor.units
      },
    }
  }
}

// All that a step can make from what it received, which has to be enough for at least one pixel.
pub fn can_make(step: Step, grid: Grid, received: Area) -> Area {
  proved require grid.area().covers(received)

  claim is_enough(step, grid, received, result) and is_all(step, grid, received, result)

  Area {
    x: can_make_along(step, grid.width, received.x),
    y: can_make_along(step, grid.height, received.y),
  }
}

// A step that receives at least what it must read makes at least what was wanted.
pub proof fn reading_is_enough(step: Step, grid: Grid, received: Area, wanted: Area) {
  require grid.area().covers(received), received.covers(must_read(step, grid, wanted))

  claim can_make(step, grid, received).covers(wanted)
  claim grid_after(step, grid).area().covers(can_make(step, grid, received))
}
