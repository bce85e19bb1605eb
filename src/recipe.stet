// A recipe is a tree of steps whose leaves are products.
//
// The tree is kept as one branch for each product, in the order that they run. A branch lists all
// of its steps from the source down, and says how many of them it shares with the branch before it.
// So what a product goes through is written in one place, and sharing can't change it.
part editing, order, rearranging, sharing, swaps, proofs/recipe

import ./step { Kind, Side, Step }

pub const max_pixel_bytes = 10_000
pub const max_scenes = 1_000_000
pub const max_limit_mb = 1_000_000_000

pub type PixelBytes = Int where 1 <= it <= max_pixel_bytes
pub type SceneCount = Int where 1 <= it <= max_scenes
pub type LimitMb = Int where 0 <= it <= max_limit_mb
pub type Name = Text where not it.is_blank(), "can't be blank"

pub data Source { width: Side, height: Side, bytes_per_pixel: PixelBytes, scenes: SceneCount }

// A proposal leaves a pinned product's steps in their order.
pub data Product { name: Name, steps: List<Step>, is_pinned: Bool = false }

pub data Branch { product: Product, shared: Size }

// All that a recipe has beside its tree.
pub data Settings {
  source: Source,
  storage_limit_mb: LimitMb = 0,  // 0 means that there's none.
  safe_swaps: List<(Kind, Kind)> = [],
}

pub type Recipe { pub settings: Settings, pub readonly branches: List<Branch> }
  // Branches share steps only if those match, settings and all, from the source down.
  claim is_tree(@branches)

spec fn is_tree(branches: [Branch]) -> Bool {
  branches.size > 0 and branches[0].shared == 0 and every i in 1..branches.size {
    match_down_to(branches[i - 1].product, branches[i].product, branches[i].shared)
  }
}

spec fn match_down_to(a: Product, b: Product, depth: Int) -> Bool {
  depth <= a.steps.size
    and depth <= b.steps.size
    and every k in 0..depth { a.steps[k] == b.steps[k] }
}

// A node of the tree: the first branch that goes through it, and how far down that branch it is.
// The source is at depth 0, the first step at 1, and the product comes after the last step.
pub data Place { branch: Size, depth: Size }

pub fn Recipe.new() -> Recipe {
  claim every a: Kind, b: Kind { not result.is_safe_to_swap(a, b) }
  claim result.settings.storage_limit_mb == 0

  source = Source { width: 10_000, height: 10_000, bytes_per_pixel: 8, scenes: 100 }
  Recipe {
    settings: Settings { source },
    branches: [Branch { product: Product { name: "Full scene", steps: [] }, shared: 0 }],
  }
}

// Returns none if there are no branches, or if one of them shares steps that don't match.
pub fn Recipe.of(take settings: Settings, take branches: List<Branch>) -> Recipe? {
  claim (result is not none) == is_tree(old branches)
  claim if result is some(recipe) {
    recipe.settings == old settings and recipe.branches == old branches
  }

  if branches.is_empty() or branches[0].shared != 0 { return none }
  for i in 1..branches.size {
    above = branches[i - 1].product.steps
    steps = branches[i].product.steps
    shared = branches[i].shared
    if shared > min(above.size, steps.size) or above[..shared] != steps[..shared] { return none }
  }

  Recipe { settings, branches }
}

pub fn Recipe.has_node(self, place: Place) -> Bool {
  if place.depth == 0 { return place.branch == 0 }
  branch = @branches.get(place.branch) else return false
  branch.shared < place.depth <= branch.product.steps.size + 1
}

// Returns none for the source and for a product.
pub fn Recipe.step_at(self, place: Place) -> Step? {
  @branches[place.branch].product.steps.get(place.depth - 1)
}

pub fn Recipe.is_product(self, place: Place) -> Bool {
  @branches.get(place.branch) is some(branch) and place.depth == branch.product.steps.size + 1
}

pub fn Recipe.pins(self) -> Size { @branches.count(branch => branch.product.is_pinned) }

// Whether all the branches in `first..end` go through one node at that depth.
spec fn share_down_to(branches: [Branch], first: Int, end: Int, depth: Int) -> Bool {
  every i in first + 1..end { branches[i].shared >= depth }
}

// Whether a branch goes through a node, on its way from the source to its product.
pub spec fn Recipe.goes_through(self, branch: Int, node: Place) -> Bool {
  node.branch <= branch < @branches.size
    and share_down_to(@branches, node.branch, branch + 1, node.depth)
}

// The branches that go through a node are those from its own up to this one.
fn Recipe.end_of(self, place: Place) -> Size {
  require place.branch < @branches.size

  claim never panics
  claim terminates
  claim place.branch < result <= @branches.size
  claim share_down_to(@branches, place.branch, result, place.depth)
  claim result == @branches.size or @branches[result].shared < place.depth

  var end = place.branch + 1
  while end < @branches.size and @branches[end].shared >= place.depth { end += 1 }
  end
}

// The node that a branch goes through at some depth.
fn Recipe.node_on(self, branch: Size, depth: Size) -> Place {
  require branch < @branches.size

  claim result.depth == depth and result.branch <= branch
  claim share_down_to(@branches, result.branch, branch + 1, depth)
  claim result.branch == 0 or @branches[result.branch].shared < depth

  var first = branch
  while first > 0 and @branches[first].shared >= depth { first -= 1 }
  Place { branch: first, depth }
}

pub fn Recipe.next_sibling(self, place: Place) -> Place? {
  end = @end_of(place)
  if end == @branches.size or @branches[end].shared + 1 != place.depth { return none }
  Place { ..place, branch: end }
}

pub fn Recipe.previous_sibling(self, place: Place) -> Place? {
  if place.branch == 0 or @branches[place.branch].shared + 1 != place.depth { return none }
  @node_on(place.branch - 1, place.depth)
}

fn Recipe.has_sibling(self, place: Place) -> Bool {
  @previous_sibling(place) is not none or @next_sibling(place) is not none
}

// Branches that share a step with their neighbors match each other too.
proof fn shared_steps_match(branches: [Branch], first: Int, end: Int, depth: Int) {
  require is_tree(branches), 0 <= first < end <= branches.size
  require share_down_to(branches, first, end, depth)

  claim every i in first + 1..end {
    match_down_to(branches[first].product, branches[i].product, depth)
  }

  if end > first + 1 { shared_steps_match(branches, first, end - 1, depth) }
}

// So a node has the same steps above it, and is the same step, for each branch through it.
pub proof fn node_is_shared(recipe: Recipe, branch: Int, node: Place) {
  require recipe.goes_through(branch, node), branch > node.branch

  claim match_down_to(
    recipe.branches[node.branch].product,
    recipe.branches[branch].product,
    node.depth,
  )
}

spec fn products_of(branches: [Branch]) -> [Product] { branches.map(branch => branch.product) }

// The products that aren't in `first..first + count`, in the order that they run.
spec fn other_products(recipe: Recipe, first: Int, count: Int) -> [Product] {
  all = products_of(recipe.branches)
  if 0 <= first <= first + count <= all.size { all[..first] + all[first + count..] } else { all }
}

spec fn keeps_settings(after: Recipe, before: Recipe) -> Bool { after.settings == before.settings }

// The same products are made, by the same steps with the same settings in the same order.
pub spec fn keeps_products(after: Recipe, before: Recipe) -> Bool {
  keeps_settings(after, before)
    and is_permutation(products_of(after.branches), products_of(before.branches))
}

// A name or a pin. No change may give one out or lose one as a side effect, and the reason is the
// same for both, so the proofs count them alike.
pub type Tag = named(Name) | pinned

spec fn has_tag(product: Product, tag: Tag) -> Bool {
  match tag {
    :named(name) => product.name == name
    :pinned => product.is_pinned
  }
}

spec fn count_tagged(products: [Product], tag: Tag) -> Int {
  products.count(product => has_tag(product, tag))
}

pub spec fn tag_count(recipe: Recipe, tag: Tag) -> Int {
  count_tagged(products_of(recipe.branches), tag)
}

// No product has come by another's name. Those that shared one before, as in a file, still may.
pub spec fn keeps_names_apart(after: Recipe, before: Recipe) -> Bool {
  every name: Name {
    tag_count(after, :named(name)) <= max(tag_count(before, :named(name)), 1)
  }
}

pub spec fn pin_count(recipe: Recipe) -> Int { tag_count(recipe, :pinned) }

// Why a recipe can't be changed in that way.
pub type Refusal =
  | runs_first
  | runs_last
  | no_match
  | not_shared
  | no_step_above
  | no_step_below
  | not_a_step
  | not_a_product
  | forks_below
  | last_product
  | name_taken
  | out_of_reach
  | not_declared(Kind, Kind)

pub fn Refusal.reason(self) -> Text {
  match self {
    :runs_first => "no branch beside this one runs before it"
    :runs_last => "no branch beside this one runs after it"
    :no_match => "no sibling matches this row (steps merge from the top down)"
    :not_shared => "the step above isn't shared with another branch"
    :no_step_above => "there's no step above this row"
    :no_step_below => "there's no step below this one"
    :not_a_step => "only a step can move"
    :not_a_product => "only a product can be pinned"
    :forks_below => "the outline forks below this step, so move one of its branches up instead"
    :last_product => "a recipe needs at least one product"
    :name_taken => "another product has that name"
    :out_of_reach => "that arrangement can't be reached from this one"
    :not_declared(a, b) => "{a.name} and {b.name} aren't declared safe to swap (press d)"
  }
}
