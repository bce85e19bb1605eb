// Adds, changes and removes steps and products.
part of recipe

// The branches that don't go through the node are exactly as they were.
spec fn changes_only_below(after: Recipe, before: Recipe, place: Place) -> Bool {
  after.branches.size == before.branches.size and every i in 0..before.branches.size {
    after.branches[i] == before.branches[i]
      or (i >= place.branch and share_down_to(before.branches, place.branch, i + 1, place.depth))
  }
}

pub type Position = above | below

// Adds a step next to a node, for all the branches that go through it. Nothing comes before the
// source or after a product, so there the step goes on the other side. Returns the step's place.
pub fn Recipe.add_step(edit self, place: Place, position: Position, step: Step) -> Place {
  require @has_node(place)

  claim changes_only_below(self, old self, place)

  is_below = place.depth == 0 or (position is :below and @step_at(place) is not none)
  index = if is_below { place.depth } else { place.depth - 1 }
  end = @end_of(place)
  for i in place.branch..end {
    @branches[i].product.steps.insert(index, step)
    if i > place.branch { @branches[i].shared += 1 }
  }

  Place { ..place, depth: index + 1 }
}

pub fn Recipe.set_step(edit self, place: Place, step: Step) {
  require @has_node(place) and @step_at(place) is not none

  claim changes_only_below(self, old self, place)

  end = @end_of(place)
  for i in place.branch..end { @branches[i].product.steps[place.depth - 1] = step }
}

// What was below the step moves up into its place.
pub fn Recipe.remove_step(edit self, place: Place) {
  require @has_node(place) and @step_at(place) is not none

  claim changes_only_below(self, old self, place)

  end = @end_of(place)
  for i in place.branch..end {
    _ = @branches[i].product.steps.remove(place.depth - 1)
    if i > place.branch { @branches[i].shared -= 1 }
  }
}

// Starts a branch from a node's output, or beside the node if it's a product. Returns the new
// product's place.
pub fn Recipe.add_product(edit self, place: Place, take name: Name) -> Place {
  require @has_node(place)

  claim @branches.size == old @branches.size + 1
  claim @branches[..result.branch] + @branches[result.branch + 1..] == old @branches

  steps = @branches[place.branch].product.steps
  shared = min(place.depth, steps.size)
  end = @end_of(place)
  proof shared_steps_match(@branches, place.branch, end, place.depth)
  @branches.insert(end, Branch { product: Product { name, steps: copy steps[..shared] }, shared })
  Place { branch: end, depth: shared + 1 }
}

pub fn Recipe.rename_product(edit self, branch: Size, take name: Name) {
  @branches[branch].product.name = name
}

// The steps that no other product uses go with it. Returns the place of the node that its branch
// started from.
pub fn Recipe.remove_product(edit self, branch: Size) -> Place {
  require branch < @branches.size

  claim if succeeds {
    products_of(@branches)
      == products_of(old @branches)[..branch] + products_of(old @branches)[branch + 1..]
  }

  if @branches.size == 1 { fail Refusal.last_product }

  removed = @branches.remove(branch)
  if edit @branches.get(branch) is some(next) { next.shared = min(next.shared, removed.shared) }
  @node_on(max(branch - 1, 0), removed.shared)
}
