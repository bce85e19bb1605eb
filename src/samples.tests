// Recipes that several modules' tests use.
import ./recipe { Branch, Name, Product, Recipe, Source }
import ./step { Offset, Side, Step, Window }

pub const small_source = Source { width: 100, height: 100, bytes_per_pixel: 2, scenes: 10 }

pub fn crop(x: Offset, y: Offset, width: Side, height: Side) -> Step {
  :crop(Window { x, y, width, height })
}

pub fn branch(take name: Name, shared: Size, take steps: List<Step>) -> Branch {
  Branch { product: Product { name, steps }, shared }
}

pub fn recipe_of(take branches: List<Branch>) -> Recipe {
  Recipe.of(small_source, branches) else panic("a test's branches make a tree")
}

// Port and Farm share their smoothing. Map repeats their calibration for itself.
pub fn coast() -> Recipe {
  recipe_of([
    branch("Port", 0, [:calibrate(105), :smooth(2), crop(10, 10, 20, 20)]),
    branch("Farm", 2, [:calibrate(105), :smooth(2), crop(50, 40, 30, 10)]),
    branch("Map", 0, [:calibrate(105), :shrink(4)]),
  ])
}
