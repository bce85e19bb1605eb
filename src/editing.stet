// Adds, changes and removes steps and products, and pins products.
part of recipe

// Each product below the node has `added` in place of its steps `start..end`, and they share those
// with each other, along with all that they shared before. The branches that don't go through the
// node are exactly as they were.
pub spec fn is_spliced(
  after: Recipe,
  before: Recipe,
  node: Place,
  start: Int,
  end: Int,
  added: [Step],
) -> Bool {
  keeps_settings(after, before)
    and after.branches.size == before.branches.size
    and every i in 0..before.branches.size {
      (now, was) = (after.branches[i].product, before.branches[i].product)
      if before.goes_through(i, node) {
        now.name == was.name
          and now.is_pinned == was.is_pinned
          and 0 <= start <= end <= was.steps.size
          and now.steps == was.steps[..start] + added + was.steps[end..]
          and after.branches[i].shared
            == before.branches[i].shared
              + if i > node.branch { added.size - (end - start) } else { 0 }
      } else {
        after.branches[i] == before.branches[i]
      }
    }
}

// Whether `more` has one product that `fewer` hasn't, at `branch`, and is otherwise the same.
pub spec fn has_extra_product(more: Recipe, fewer: Recipe, branch: Size) -> Bool {
  keeps_settings(more, fewer)
    and branch < more.branches.size
    and other_products(more, branch, 1) == products_of(fewer.branches)
}

pub spec fn is_renamed(after: Recipe, before: Recipe, branch: Size, name: Name) -> Bool {
  keeps_settings(after, before)
    and before.branches.get(branch) is some(was)
    and after.branches == before.branches.with_item_at(branch, Branch {
      ..was,
      product: Product { ..was.product, name },
    })
}

// Whether the branch has that name and no pin, and shares all the steps down to the node, and has
// no others.
pub spec fn branches_off(branch: Branch, name: Name, before: Recipe, node: Place) -> Bool {
  before.branches.get(node.branch) is some(from)
    and branch.product.name == name
    and not branch.product.is_pinned
    and branch.product.steps == from.product.steps.first_items(node.depth)
    and branch.shared == branch.product.steps.size
}

pub type Position = above | below

pub spec fn depth_of_new_step(before: Recipe, node: Place, position: Position) -> Int {
  is_product = before.branches.get(node.branch) is some(at) and node.depth > at.product.steps.size
  node.depth + match position {
    :above => if node.depth == 0 { 1 } else { 0 }
    :below => if is_product { 0 } else { 1 }
  }
}

// Adds a step next to a node, for all the branches that go through it. Nothing comes before the
// source or after a product, so there the step goes on the other side. Returns the step's place.
pub fn Recipe.add_step(edit self, place: Place, position: Position, step: Step) -> Place {
  require @has_node(place)

  claim is_spliced(self, old self, place, result.depth - 1, result.depth - 1, [step])
  claim result.branch == place.branch and @has_node(result)
  claim result.depth == depth_of_new_step(old self, place, position)

  is_below = place.depth == 0 or (position is :below and @step_at(place) is not none)
  index = if is_below { place.depth } else { place.depth - 1 }
  end = @end_of(place)
  for i in place.branch..end {
    @branches[i].product.steps.insert(index, step)
    if i > place.branch { @branches[i].shared += 1 }
  }

  Place { ..place, depth: index + 1 }
}

pub fn Recipe.set_step(edit self, place: Place, step: Step) {
  require @has_node(place) and @step_at(place) is not none

  claim is_spliced(self, old self, place, place.depth - 1, place.depth, [step])

  end = @end_of(place)
  for i in place.branch..end { @branches[i].product.steps[place.depth - 1] = step }
}

// What was below the step moves up into its place.
pub fn Recipe.remove_step(edit self, place: Place) {
  require @has_node(place) and @step_at(place) is not none

  claim is_spliced(self, old self, place, place.depth - 1, place.depth, [])

  end = @end_of(place)
  for i in place.branch..end {
    _ = @branches[i].product.steps.remove(place.depth - 1)
    if i > place.branch { @branches[i].shared -= 1 }
  }
}

pub spec fn is_free(recipe: Recipe, name: Name) -> Bool {
  every branch in recipe.branches { branch.product.name != name }
}

// A product may keep its own name, even if a file gave that to another one too.
pub spec fn may_rename(recipe: Recipe, branch: Size, name: Name) -> Bool {
  is_free(recipe, name) or (recipe.branches.get(branch) is some(own) and own.product.name == name)
}

fn Recipe.refuse_if_taken(self, name: Name) {
  if @branches.any(branch => branch.product.name == name) { fail Refusal.name_taken }
}

// Starts a branch from a node's output, or beside the node if it's a product. Returns the new
// product's place.
pub fn Recipe.add_product(edit self, place: Place, take name: Name) -> Place {
  require @has_node(place)

  claim succeeds == is_free(old self, old name)
  claim if succeeds {
    @branches.size == old @branches.size + 1
      and @branches[..result.branch] + @branches[result.branch + 1..] == old @branches
  }

  claim if succeeds {
    has_extra_product(self, old self, result.branch) and @has_node(result)
  }

  claim if succeeds {
    branches_off(@branches[result.branch], old name, old self, place)
  }

  @refuse_if_taken(name)

  steps = @branches[place.branch].product.steps
  shared = min(place.depth, steps.size)
  end = @end_of(place)
  proof shared_steps_match(@branches, place.branch, end, place.depth)
  @branches.insert(end, Branch { product: Product { name, steps: copy steps[..shared] }, shared })
  Place { branch: end, depth: shared + 1 }
}

pub fn Recipe.rename_product(edit self, branch: Size, take name: Name) {
  claim succeeds == may_rename(old self, branch, old name)
  claim if succeeds { is_renamed(self, old self, branch, old name) }

  if name != @branches[branch].product.name { @refuse_if_taken(name) }
  @branches[branch].product.name = name
}

// Nothing has changed but whether that one product is pinned.
pub spec fn is_pin_toggled(after: Recipe, before: Recipe, branch: Size) -> Bool {
  keeps_settings(after, before)
    and before.branches.get(branch) is some(was)
    and after.branches == before.branches.with_item_at(branch, Branch {
      ..was,
      product: Product { ..was.product, is_pinned: not was.product.is_pinned },
    })
}

// Pins the product at that place, or unpins it.
pub fn Recipe.toggle_pin(edit self, place: Place) {
  require @has_node(place)

  claim succeeds == (old self).is_product(place)
  claim if succeeds { is_pin_toggled(self, old self, place.branch) }

  if not @is_product(place) { fail Refusal.not_a_product }
  @branches[place.branch].product.is_pinned = not @branches[place.branch].product.is_pinned
}

// The steps that no other product uses go with it. Returns the place of the node that its branch
// started from.
pub fn Recipe.remove_product(edit self, branch: Size) -> Place {
  require branch < @branches.size

  claim fails == (old @branches.size == 1)
  claim if succeeds {
    has_extra_product(old self, self, branch) and @has_node(result)
  }

  if @branches.size == 1 { fail Refusal.last_product }

  removed = @branches.remove(branch)
  if edit @branches.get(branch) is some(next) { next.shared = min(next.shared, removed.shared) }
  @node_on(max(branch - 1, 0), removed.shared)
}
