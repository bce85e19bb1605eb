// Where some ground is once all of a product's shrinks are done. Nothing is rounded between them,
// so their order makes no difference.
part proofs/scale

import big { Integer }
import ./area { Area, Edge, Span }
import ./step { Step, max_side }

// The side of a pixel that the steps leave, if one of the scene's is 100 to the power of their
// number. That's all of their factors multiplied together, in hundredths.
pub spec fn pixel_side(steps: [Step]) -> Int {
  claim result >= 100.power(steps.size) >= 1

  last = steps.last() else return 1
  pixel_side(steps[..steps.size - 1]) * hundredths_of(last)
}

pub spec fn hundredths_of(step: Step) -> Int {
  if step is :shrink(factor) { factor.units } else { 100 }
}

// Whether `made`, in pixels of that side, is the least that covers a span of the scene's.
pub spec fn just_covers(made: Span, side: Int, span: Span, scene_side: Int) -> Bool {
  made.start * side <= span.start * scene_side < (made.start + 1) * side
    and (made.end - 1) * side < span.end * scene_side <= made.end * side
}

// A product's pixel is `side / scene_side` of the scene's pixels across. Twenty shrinks can be too
// many for an i128.
type Scale { side: Integer, scene_side: Integer }
  claim @side.value() >= @scene_side.value() >= 1

// The fraction is exact, unless one pixel covers any scene.
spec fn Scale.stands_for(self, steps: [Step]) -> Bool {
  (side, scene_side) = (pixel_side(steps), 100.power(steps.size))
  @side.value() * scene_side == @scene_side.value() * side
    or (@side.value() >= @scene_side.value() * max_side and side >= scene_side * max_side)
}

fn Scale.of(steps: [Step]) -> Scale {
  claim never panics
  claim result.stands_for(steps)

  var scale = Scale { side: Integer.from_int(1), scene_side: Integer.from_int(1) }
  for done, step in steps {
    // The scale stands for the steps so far.
    invariant scale.stands_for(steps[..done])

    spec before = scale

    // Skipping the shrinks that make no difference keeps the numbers short enough to be quick.
    if step is :shrink(factor) and factor > 1 and not scale.covers_any_scene() {
      scale = Scale {
        side: scale.side.mul_int(factor.units),
        scene_side: scale.scene_side.mul_int(100),
      }
    }

    proof scale_follows_step(before, scale, steps[..done + 1])
  }

  scale
}

fn Scale.covers_any_scene(self) -> Bool { @side.compare(@scene_side.mul_int(max_side)) >= 0 }

// Unlike `div_rem`, long division doesn't recurse, so it's proved not to panic.
fn Scale.pixel_at(self, distance: Integer) -> Edge {
  proved require 0 <= distance.value() < @scene_side.value() * max_side

  claim never panics
  claim result < max_side
    and result * @side.value() <= distance.value() < (result + 1) * @side.value()

  division = distance.magnitude.long_div_rem(@side.magnitude) else panic("a pixel has a side")
  Edge(division.quotient.to_u64() else panic("it's inside the scene"))
}

fn Scale.shrunk(self, span: Span) -> Span {
  claim never panics
  claim just_covers(result, @side.value(), span, @scene_side.value())

  Span {
    start: @pixel_at(@scene_side.mul_int(span.start)),
    end: @pixel_at(@scene_side.mul_int(span.end).sub_int(1)) + 1,
  }
}

// The pixels that the steps leave over an area of the scene.
pub fn shrunk_by(steps: [Step], area: Area) -> Area {
  claim never panics
  claim just_covers(result.x, pixel_side(steps), area.x, 100.power(steps.size))
  claim just_covers(result.y, pixel_side(steps), area.y, 100.power(steps.size))

  scale = Scale.of(steps)
  made = Area { x: scale.shrunk(area.x), y: scale.shrunk(area.y) }

  // The same reason holds for both axes.
  proof scale_rounds_alike(scale, steps, made.x, area.x)
  proof scale_rounds_alike(scale, steps, made.y, area.y)
  made
}
