// Lets two steps trade places, if the engineer has declared that safe.
part of recipe

// A declaration holds in both directions.
pub fn Recipe.is_safe_to_swap(self, a: Kind, b: Kind) -> Bool {
  @safe_swaps.has((a, b)) or @safe_swaps.has((b, a))
}

// Declares a pair safe to swap, or withdraws that.
pub fn Recipe.toggle_swap(edit self, a: Kind, b: Kind) {
  claim every x: Kind, y: Kind {
    is_that_pair = (x == a and y == b) or (x == b and y == a)
    @is_safe_to_swap(x, y) == ((old self).is_safe_to_swap(x, y) != is_that_pair)
  }

  if @is_safe_to_swap(a, b) {
    @safe_swaps.retain(pair => pair != (a, b) and pair != (b, a))
  } else {
    @safe_swaps.push((a, b))
  }
}

// Whether there's a step at `place`, and one above it that it may pass.
spec fn may_move_up(recipe: Recipe, place: Place) -> Bool {
  recipe.step_at(place) is some(lower)
    and recipe.branches[place.branch].product.steps.get(place.depth - 2) is some(upper)
    and recipe.is_safe_to_swap(upper.kind(), lower.kind())
}

// Whether `after` is `before` with nothing changed but the order of steps `upper` and `upper + 1`.
spec fn is_swapped(after: Product, before: Product, upper: Int) -> Bool {
  after.name == before.name
    and after.steps.size == before.steps.size
    and every k in 0..before.steps.size {
      after.steps.get(k)
        == before.steps.get(if k == upper { k + 1 } else if k == upper + 1 { upper } else { k })
    }
}

// Swaps steps `upper` and `upper + 1` in the branches `first..end`, which share both with each
// other and neither with any other branch. No other code changes the order of a product's steps.
fn Recipe.swap_steps(edit self, first: Size, end: Size, upper: Size) {
  proved require first < end <= @branches.size and upper + 1 < @branches[first].product.steps.size
  proved require share_down_to(@branches, first, end, upper + 2)
  proved require @branches[first].shared <= upper
  proved require end == @branches.size or @branches[end].shared <= upper

  // Steps pass each other only when they're declared safe to swap.
  proved require every i in first..end {
    steps = @branches[i].product.steps
    upper + 1 < steps.size and @is_safe_to_swap(steps[upper].kind(), steps[upper + 1].kind())
  }

  claim @branches.size == old @branches.size
  claim every i in 0..@branches.size {
    if first <= i < end {
      is_swapped(@branches[i].product, (old @branches)[i].product, upper)
    } else {
      @branches[i] == (old @branches)[i]
    }
  }

  for i in first..end { @branches[i].product.steps.swap(upper, upper + 1) }
}

// Moves a step above the one before it. If other branches share that one, they keep it where it is,
// and this branch takes a copy. Returns the step's new place.
pub fn Recipe.move_up(edit self, place: Place) -> Place {
  require @has_node(place)

  claim succeeds == may_move_up(old self, place)
  claim if fails { self == old self }

  lower = @step_at(place) else fail Refusal.not_a_step
  upper = @branches[place.branch].product.steps.get(place.depth - 2) else fail Refusal.no_step_above
  if not @is_safe_to_swap(upper.kind(), lower.kind()) {
    fail Refusal.not_declared(upper.kind(), lower.kind())
  }

  alone = if @has_sibling(place) { @unshare(place) } else { place }
  end = @end_of(alone)
  proof shared_steps_match(@branches, alone.branch, end, alone.depth)
  @swap_steps(alone.branch, end, alone.depth - 2)
  Place { ..alone, depth: alone.depth - 1 }
}

// Moves a step below the one after it. Returns the step's new place.
pub fn Recipe.move_down(edit self, place: Place) -> Place {
  require @has_node(place)

  below = Place { ..place, depth: place.depth + 1 }
  if @step_at(place) is none { fail Refusal.not_a_step }
  if @has_sibling(below) { fail Refusal.forks_below }
  if @step_at(below) is none { fail Refusal.no_step_below }
  _ = @move_up(below)
  below
}
