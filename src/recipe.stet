// A recipe is a tree of steps whose leaves are products.
//
// The tree is kept as one branch for each product, in the order that they run. A branch lists all
// of its steps from the source down, and says how many of them it shares with the branch before it.
// So what a product goes through is written in one place, and sharing can't change it.
import ./step { Side, Step }

pub const max_pixel_bytes = 10_000
pub const max_scenes = 1_000_000

pub type PixelBytes = Int where 1 <= it <= max_pixel_bytes
pub type SceneCount = Int where 1 <= it <= max_scenes
pub type Name = Text where not it.is_blank(), "can't be blank"

pub data Source { width: Side, height: Side, bytes_per_pixel: PixelBytes, scenes: SceneCount }
pub data Product { name: Name, steps: List<Step> }
pub data Branch { product: Product, shared: Size }

pub type Recipe { pub source: Source, pub readonly branches: List<Branch> }
  // Branches share steps only if those match, settings and all, from the source down.
  claim is_tree(@branches)

spec fn is_tree(branches: [Branch]) -> Bool {
  branches.size > 0 and branches[0].shared == 0 and every i in 1..branches.size {
    match_down_to(branches[i - 1].product, branches[i].product, branches[i].shared)
  }
}

spec fn match_down_to(a: Product, b: Product, depth: Int) -> Bool {
  depth <= a.steps.size
    and depth <= b.steps.size
    and every k in 0..depth { a.steps[k] == b.steps[k] }
}

// A node of the tree: the first branch that goes through it, and how far down that branch it is.
// The source is at depth 0, the first step at 1, and the product comes after the last step.
pub data Place { branch: Size, depth: Size }

pub fn Recipe.new() -> Recipe {
  Recipe {
    source: Source { width: 10_000, height: 10_000, bytes_per_pixel: 8, scenes: 100 },
    branches: [Branch { product: Product { name: "Full scene", steps: [] }, shared: 0 }],
  }
}

// Returns none if there are no branches, or if one of them shares steps that don't match.
pub fn Recipe.of(source: Source, take branches: List<Branch>) -> Recipe? {
  claim (result is not none) == is_tree(old branches)

  if branches.is_empty() or branches[0].shared != 0 { return none }
  for i in 1..branches.size {
    above = branches[i - 1].product.steps
    steps = branches[i].product.steps
    shared = branches[i].shared
    if shared > min(above.size, steps.size) or above[..shared] != steps[..shared] { return none }
  }

  Recipe { source, branches }
}
