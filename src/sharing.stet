// Shares a step between two branches, or gives a branch its own copy of one.
part of recipe

// Whether two different nodes have the same parent and the same step.
pub spec fn are_twins(recipe: Recipe, a: Place, b: Place) -> Bool {
  a.depth == b.depth
    and a.branch != b.branch
    and recipe.has_node(a)
    and recipe.has_node(b)
    and a.depth > 0
    and share_down_to(
      recipe.branches,
      min(a.branch, b.branch),
      max(a.branch, b.branch) + 1,
      a.depth - 1,
    )
    and recipe.step_at(a) is not none
    and recipe.step_at(a) == recipe.step_at(b)
}

// The steps that the one at `place` could be merged with. They're all beside it, so a run of
// matching steps is merged from the top, a step at a time.
pub fn Recipe.merge_offers(self, place: Place) -> List<Place> {
  require @has_node(place)

  claim every other in result { are_twins(self, place, other) }
  claim every other: Place {
    if are_twins(self, place, other) { result.has(other) }
  }

  claim every other in result {
    match_down_to(@branches[place.branch].product, @branches[other.branch].product, place.depth)
  }

  step = @step_at(place) else return []
  parent = @node_on(place.branch, place.depth - 1)
  end = @end_of(parent)
  proof shared_steps_match(@branches, parent.branch, end, parent.depth)

  var offers = List<Place>()
  for branch in parent.branch..end {
    invariant every twin: Place {
      if twin.branch < branch and are_twins(self, place, twin) { offers.has(twin) }
    }

    other = Place { ..place, branch }
    if other != place and @has_node(other) and @step_at(other) == step { offers.push(other) }
  }

  offers
}

// The products that were below `a` or `b`, and no others, now go through the one step at `to`.
pub spec fn is_joined(after: Recipe, to: Place, before: Recipe, a: Place, b: Place) -> Bool {
  (first, second) = if a.branch < b.branch { (a, b) } else { (b, a) }
  if second.branch >= before.branches.size { return false }
  (seam, count) = (before.end_of(first), before.end_of(second) - second.branch)
  end = seam + count
  to == first
    and after.has_node(to)
    and end <= after.branches.size
    and share_down_to(after.branches, to.branch, end, to.depth)
    and (end == after.branches.size or after.branches[end].shared < to.depth)
    and (every i in first.branch..seam { after.branches[i] == before.branches[i] })
    and every k in 0..count {
      after.branches[seam + k].product == before.branches[second.branch + k].product
    }
}

// Makes one step out of two that match. The later one's branches move up to join the earlier one's.
// Returns the place of the step that's left.
pub fn Recipe.merge(edit self, place: Place, other: Place) -> Place {
  require @has_node(place)

  claim keeps_products(self, old self)
  claim succeeds == (old self).merge_offers(place).has(other)
  claim if succeeds { is_joined(self, result, old self, place, other) }

  if not @merge_offers(place).has(other) { fail Refusal.no_match }

  (first, second) = if place.branch < other.branch { (place, other) } else { (other, place) }
  seam = @end_of(first)
  proof shared_steps_match(@branches, first.branch, seam, place.depth)
  if seam < second.branch {
    @exchange(seam, second.branch, @end_of(second), place.depth - 1)
  }

  @set_shared(seam, place.depth)
  first
}

// The branches through `from` are now those through `to`, and share the step above with no other.
// The other products run in the same order as before.
pub spec fn is_split_off(after: Recipe, to: Place, before: Recipe, from: Place) -> Bool {
  if from.branch >= before.branches.size or to.branch >= after.branches.size { return false }
  count = before.end_of(from) - from.branch
  end = to.branch + count
  to.depth == from.depth
    and after.branches.size == before.branches.size
    and end <= after.branches.size
    and share_down_to(after.branches, to.branch, end, to.depth)
    and after.branches[to.branch].shared <= to.depth - 2
    and (end == after.branches.size or after.branches[end].shared <= to.depth - 2)
    and (every k in 0..count {
      after.branches[to.branch + k].product == before.branches[from.branch + k].product
    })
    and other_products(after, to.branch, count) == other_products(before, from.branch, count)
}

// Whether there's a step above the node, which a branch that isn't below the node goes through too.
pub spec fn shares_step_above(recipe: Recipe, node: Place) -> Bool {
  if node.depth < 2 or node.branch >= recipe.branches.size { return false }
  recipe.branches[node.branch].shared >= node.depth - 1
    or (recipe.branches.get(recipe.end_of(node)) is some(next) and next.shared >= node.depth - 1)
}

// Gives a node's branches their own copy of the step above it. Returns the node's new place.
pub fn Recipe.unshare(edit self, place: Place) -> Place {
  require @has_node(place)

  claim keeps_products(self, old self)
  claim succeeds == shares_step_above(old self, place)
  claim if succeeds { is_split_off(self, result, old self, place) }

  if place.depth < 2 { fail Refusal.no_step_above }

  end = @end_of(place)
  if @previous_sibling(place) is none {
    next = @next_sibling(place) else fail Refusal.not_shared
    @set_shared(next.branch, place.depth - 2)
    return place
  }

  // The siblings on both sides go on sharing the step, so this node moves past them.
  parent_end = @end_of(Place { ..place, depth: place.depth - 1 })
  if end < parent_end { @exchange(place.branch, end, parent_end, place.depth - 1) }
  first = place.branch + parent_end - end
  @set_shared(first, place.depth - 2)
  Place { ..place, branch: first }
}

fn Recipe.set_shared(edit self, branch: Size, shared: Size) {
  proved require 0 < branch < @branches.size
  proved require match_down_to(@branches[branch - 1].product, @branches[branch].product, shared)

  claim keeps_settings(self, old self)
  claim products_of(@branches) == products_of(old @branches)
  claim @branches[branch].shared == shared

  @branches[branch].shared = shared
}
