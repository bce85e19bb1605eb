// Lets two steps trade places, if the engineer has declared that safe.
part of recipe

// A declaration holds in both directions.
pub fn Recipe.is_safe_to_swap(self, a: Kind, b: Kind) -> Bool {
  @settings.safe_swaps.has((a, b)) or @settings.safe_swaps.has((b, a))
}

// The order in which the swaps were declared doesn't matter, and nor does their direction.
pub fn Recipe.has_same_settings(self, other: Recipe) -> Bool {
  Settings { ..@settings, safe_swaps: [] } == Settings { ..other.settings, safe_swaps: [] }
    and Kind.all.all(a => Kind.all.all(b => @is_safe_to_swap(a, b) == other.is_safe_to_swap(a, b)))
}

// Nothing has changed but whether that one pair is safe to swap.
pub spec fn is_toggled(after: Recipe, before: Recipe, a: Kind, b: Kind) -> Bool {
  after.settings == Settings { ..before.settings, safe_swaps: after.settings.safe_swaps }
    and after.branches == before.branches
    and every x: Kind, y: Kind {
      is_that_pair = (x == a and y == b) or (x == b and y == a)
      after.is_safe_to_swap(x, y) == (before.is_safe_to_swap(x, y) != is_that_pair)
    }
}

// Declares a pair safe to swap, or withdraws that.
pub fn Recipe.toggle_swap(edit self, a: Kind, b: Kind) {
  claim is_toggled(self, old self, a, b)

  if @is_safe_to_swap(a, b) {
    @settings.safe_swaps.retain(pair => pair != (a, b) and pair != (b, a))
  } else {
    @settings.safe_swaps.push((a, b))
  }
}

// Whether there's a step at `place`, and one above it that it may pass.
pub spec fn may_move_up(recipe: Recipe, place: Place) -> Bool {
  recipe.step_at(place) is some(lower)
    and recipe.branches[place.branch].product.steps.get(place.depth - 2) is some(upper)
    and recipe.is_safe_to_swap(upper.kind(), lower.kind())
}

// Whether there's a step at `place`, and below it just one step, which it may pass.
pub spec fn may_move_down(recipe: Recipe, place: Place) -> Bool {
  recipe.step_at(place) is some(upper)
    and recipe.branches[place.branch].product.steps.get(place.depth) is some(lower)
    and recipe.is_safe_to_swap(upper.kind(), lower.kind())
    and share_down_to(recipe.branches, place.branch, recipe.end_of(place), place.depth + 1)
}

// Whether `after` is `before` with nothing changed but the order of steps `upper` and `upper + 1`.
spec fn is_swapped(after: Product, before: Product, upper: Int) -> Bool {
  after.name == before.name
    and after.is_pinned == before.is_pinned
    and after.steps.size == before.steps.size
    and every k in 0..before.steps.size {
      after.steps.get(k)
        == before.steps.get(if k == upper { k + 1 } else if k == upper + 1 { upper } else { k })
    }
}

// The products below `node` have had steps `upper` and `upper + 1` traded, as was declared safe for
// each of them, and now run from `first` on. Every other product is as it was, in the same order.
pub spec fn is_traded(after: Recipe, first: Size, before: Recipe, node: Place, upper: Int) -> Bool {
  if node.branch >= before.branches.size { return false }
  count = before.end_of(node) - node.branch
  keeps_settings(after, before)
    and after.branches.size == before.branches.size
    and first + count <= after.branches.size
    and other_products(after, first, count) == other_products(before, node.branch, count)
    and every k in 0..count {
      was = before.branches[node.branch + k].product
      0 <= upper < was.steps.size - 1
        and before.is_safe_to_swap(was.steps[upper].kind(), was.steps[upper + 1].kind())
        and is_swapped(after.branches[first + k].product, was, upper)
    }
}

// Swaps steps `upper` and `upper + 1` in the branches `first..end`, which share both with each
// other and neither with any other branch.
fn Recipe.swap_steps(edit self, first: Size, end: Size, upper: Size) {
  proved require first < end <= @branches.size and upper + 1 < @branches[first].product.steps.size
  proved require share_down_to(@branches, first, end, upper + 2)
  proved require @branches[first].shared <= upper
  proved require end == @branches.size or @branches[end].shared <= upper

  // Steps pass each other only when they're declared safe to swap.
  proved require every i in first..end {
    steps = @branches[i].product.steps
    upper + 1 < steps.size and @is_safe_to_swap(steps[upper].kind(), steps[upper + 1].kind())
  }

  claim keeps_settings(self, old self) and @branches.size == old @branches.size
  claim every i in 0..@branches.size { @branches[i].shared == (old @branches)[i].shared }
  claim every i in 0..@branches.size {
    if first <= i < end {
      is_swapped(@branches[i].product, (old @branches)[i].product, upper)
    } else {
      @branches[i] == (old @branches)[i]
    }
  }

  for i in first..end { @branches[i].product.steps.swap(upper, upper + 1) }
}

// Moves a step above the one before it. If other branches share that one, they keep it where it is,
// and this branch takes a copy. Returns the step's new place.
pub fn Recipe.move_up(edit self, place: Place) -> Place {
  require @has_node(place)

  claim succeeds == may_move_up(old self, place)
  claim if fails { self == old self }
  claim if succeeds {
    is_traded(self, result.branch, old self, place, place.depth - 2)
  }

  claim if succeeds { result.depth == place.depth - 1 and @has_node(result) }

  lower = @step_at(place) else fail Refusal.not_a_step
  upper = @branches[place.branch].product.steps.get(place.depth - 2) else fail Refusal.no_step_above
  if not @is_safe_to_swap(upper.kind(), lower.kind()) {
    fail Refusal.not_declared(upper.kind(), lower.kind())
  }

  alone = if @has_sibling(place) { @unshare(place) } else { place }
  end = @end_of(alone)
  proof shared_steps_match(@branches, alone.branch, end, alone.depth)
  @swap_steps(alone.branch, end, alone.depth - 2)
  Place { ..alone, depth: alone.depth - 1 }
}

// Moves a step below the one after it. Returns the step's new place.
pub fn Recipe.move_down(edit self, place: Place) -> Place {
  require @has_node(place)

  claim succeeds == may_move_down(old self, place)
  claim if fails { self == old self }
  claim if succeeds {
    is_traded(self, place.branch, old self, place, place.depth - 1)
  }

  claim if succeeds {
    result == Place { ..place, depth: place.depth + 1 } and @has_node(result)
  }

  below = Place { ..place, depth: place.depth + 1 }
  if @step_at(place) is none { fail Refusal.not_a_step }
  if @has_sibling(below) { fail Refusal.forks_below }
  if @step_at(below) is none { fail Refusal.no_step_below }
  _ = @move_up(below)
  below
}
