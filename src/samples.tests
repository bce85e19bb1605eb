// Recipes that several modules' tests use.
import random
import ./area { Area }
import ./night { Night }
import ./recipe { Branch, Name, PixelBytes, Product, Recipe, Route, SceneCount, Settings, Source }
import ./step { Kind, Offset, Side, Step, Window }

pub const small_source = Source { width: 100, height: 100, bytes_per_pixel: 2, scenes: 10 }

pub fn crop(x: Offset, y: Offset, width: Side, height: Side) -> Step {
  :crop(Window { x, y, width, height })
}

pub fn branch(take name: Name, shared: Size, take steps: List<Step>) -> Branch {
  Branch { product: Product { name, steps }, shared }
}

pub fn recipe_of(take branches: List<Branch>, source: Source = small_source) -> Recipe {
  Recipe.of(Settings { source }, branches) else panic("a test's branches make a tree")
}

// Port and Farm share their smoothing. Map repeats their calibration for itself.
pub fn forked() -> Recipe {
  recipe_of([
    branch("Port", 0, [:calibrate(105), :smooth(2), crop(10, 10, 20, 20)]),
    branch("Farm", 2, [:calibrate(105), :smooth(2), crop(50, 40, 30, 10)]),
    branch("Map", 0, [:calibrate(105), :shrink(4)]),
  ])
}

pub fn declaring(take recipe: Recipe, swaps: [(Kind, Kind)]) -> Recipe {
  for (a, b) in swaps {
    if not recipe.is_safe_to_swap(a, b) { recipe.toggle_swap(a, b) }
  }

  recipe
}

pub fn pinning(recipe: Recipe, positions: [Size]) -> Recipe {
  var branches = copy recipe.branches
  for at in positions { branches[at].product.is_pinned = true }
  Recipe.of(recipe.settings, branches) else panic("it's the same tree")
}

// Pins one of the products, and each of the others half of the time.
pub fn partly_pinned(seed: u64, recipe: Recipe) -> Recipe {
  var rng = random.new(~seed)
  all = List.filled_by(recipe.branches.size, at => Size(at))
  pinning(recipe, [Size(rng.below(all.size))] + all.filter(_ => rng.below(2) == 0))
}

pub fn all_declared(take recipe: Recipe) -> Recipe {
  declaring(recipe, Kind.all.flat_map(a => Kind.all.map(b => (a, b))))
}

// The recipe as a search would have it. This fails the test if the keys couldn't lead there.
pub fn arranged(recipe: Recipe, routes: [Route]) -> Recipe {
  recipe.rearranged(routes) else panic("it can be reached")
}

pub fn areas_by_product(night: Night) -> Map<Text, Area> {
  Map.of_pairs(night.stages.filter_map(stage => {
    if stage.row.item is :product(name) { (name, stage.gives) } else { none }
  }))
}

// The recipe in examples/coast.json.
pub fn coast() -> Recipe {
  recipe = recipe_of(
    [
      branch("Harbor", 0, [:calibrate(105), :smooth(4), crop(2000, 7000, 3000, 2000)]),
      branch("Farmland", 0, [
        :calibrate(105),
        :smooth(2),
        :shrink(2.5),
        crop(6001, 1000, 5000, 4000),
      ]),
      branch("Overview", 1, [:calibrate(105), :shrink(8), :sharpen(1)]),
    ],
    Source { width: 12_000, height: 12_000, bytes_per_pixel: 8, scenes: 240 },
  )
  declaring(recipe, [(:crop, :smooth), (:crop, :shrink), (:crop, :calibrate)])
}

pub const large_source = Source { width: 10_980, height: 10_980, bytes_per_pixel: 8, scenes: 300 }

// Six products that all begin alike, though sharing all that they can is far from the best.
pub fn harbors() -> Recipe {
  port: List<Step> = [:calibrate(102), :smooth(2), :sharpen(1), crop(800, 9000, 1500, 1200)]
  recipe = recipe_of(
    [
      branch("Port", 0, port),
      branch("Port preview", 0, port + [:shrink(4)]),
      branch("Airfield", 0, [:calibrate(102), :smooth(2), :sharpen(1), crop(2500, 8800, 900, 900)]),
      branch("Fields", 0, [:calibrate(102), :smooth(2), :shrink(2), crop(6000, 500, 4000, 4000)]),
      branch("Reservoir", 0, [
        :calibrate(102),
        :smooth(2),
        crop(7000, 1500, 2000, 1500),
        :shrink(2),
      ]),
      branch("Quicklook", 0, [:calibrate(102), :shrink(32), :sharpen(1)]),
    ],
    large_source,
  )
  declaring(recipe, [
    (:crop, :smooth),
    (:crop, :sharpen),
    (:crop, :shrink),
    (:crop, :calibrate),
    (:calibrate, :shrink),
  ])
}

// Most of the tiles are cheaper to smooth together, and the few with a wider radius aren't.
pub fn tiles() -> Recipe {
  branches = List.filled_by(210, i => branch("Tile {i}", 0, [
    :calibrate(102),
    :smooth(if i % 21 == 0 { 6 } else { 2 }),
    crop(40 * i + 100, 40 * i + 100, 1000, 1000),
  ]))
  declaring(recipe_of(branches, large_source), [(:crop, :smooth), (:crop, :calibrate)])
}

// Products on one pattern of ten steps, of which six are the same for all of them.
pub fn patterned(count: Size) -> Recipe {
  branches = List.filled_by(count, i => branch("P{i}", 0, [
    :calibrate(102),
    :smooth(2 + i % 2),
    :sharpen(1),
    :shrink(2),
    crop(10 * i, 10 * i, 4000, 4000),
    :calibrate(95 + i % 11),
    :smooth(1),
    :sharpen(1 + i % 3),
    :shrink(1.5),
    crop(50, 50, 10_880, 10_880),
  ]))
  all_declared(recipe_of(branches, large_source))
}

// Five products smooth one scene, each for itself, and then keep a quarter of it.
pub fn quarters() -> Recipe {
  corners: List<(Text, Offset, Offset)> = [
    ("NW", 0, 0),
    ("NE", 1000, 0),
    ("SW", 0, 1000),
    ("SE", 1000, 1000),
    ("Center", 500, 500),
  ]
  branches = corners.map(((name, x, y)) => branch(name, 0, [:smooth(2), crop(x, y, 1000, 1000)]))
  source = Source { width: 2000, height: 2000, bytes_per_pixel: 1, scenes: 1 }
  declaring(recipe_of(branches, source), [(:crop, :smooth)])
}

// Each level is a product, and is shrunk again for the next.
pub fn pyramid(levels: Size) -> Recipe {
  recipe_of(List.filled_by(levels, n => {
    branch("Level {n}", max(n - 1, 0), List.filled(n, Step.shrink(2)))
  }))
}

// Steps to generate recipes from. There are few, so that branches often match, and the crops all
// overlap, so that no product is empty.
pub table Sample | step: Step {
  wide_crop      | crop(3, 5, 90, 200)
  tight_crop     | crop(41, 37, 13, 22)
  corner_crop    | crop(0, 0, 47, 51)
  light_smooth   | :smooth(1)
  heavy_smooth   | :smooth(7)
  sharpen        | :sharpen(2)
  slight_shrink  | :shrink(1.37)
  third_shrink   | :shrink(3)
  calibrate      | :calibrate(105)
}

// A generated branch repeats some steps of the one before it, shares some of those, and adds more.
pub data Sketch { repeated: u8, shared: u8, added: List<Sample> }

// Scenes to generate. The smallest has one pixel that's inside all of the crops above.
pub type SceneWidth = Int where 42 <= it <= 110
pub type SceneHeight = Int where 38 <= it <= 110
pub data Scene { width: SceneWidth, height: SceneHeight, bytes: PixelBytes, count: SceneCount }

pub fn sketched(scene: Scene, sketches: [Sketch]) -> Recipe {
  source = Source {
    width: scene.width,
    height: scene.height,
    bytes_per_pixel: scene.bytes,
    scenes: scene.count,
  }

  if sketches.is_empty() { return recipe_of([branch("P0", 0, [])], source) }

  var branches = List<Branch>(), steps = List<Step>()
  for index, sketch in sketches.first_items(6) {
    steps.truncate(sketch.repeated % (steps.size + 1))
    shared = sketch.shared % (steps.size + 1)
    for sample in sketch.added.first_items(4) { steps.push(sample.step) }
    branches.push(branch("P{index}", shared, steps))
  }

  recipe_of(branches, source)
}

// A recipe that's drawn from the seed. Its products take their steps from a few samples, so that
// there's much to share, and most swaps are declared. A MB is 100 of its pixels.
pub fn drawn(seed: u64, lengths: [Size]) -> Recipe {
  var rng = random.new(seed)
  pool = List.filled_by(2 + rng.below(5), _ => Sample.all[rng.below(Sample.all.size)].step)
  var branches = List<Branch>(), above = List<Step>()
  for index, length in lengths {
    steps = List.filled_by(length, _ => pool[rng.below(pool.size)])
    var shared = 0
    while shared < min(length, above.size) and steps[shared] == above[shared] and rng.below(3) > 0 {
      shared += 1
    }

    branches.push(branch("P{index}", shared, steps))
    above = steps
  }

  source = Source {
    width: 42 + rng.below(70),
    height: 38 + rng.below(70),
    bytes_per_pixel: 10_000,
    scenes: 3,
  }

  declaring(recipe_of(branches, source), most_swaps(edit rng))
}

fn most_swaps(edit rng: random.Rng) -> List<(Kind, Kind)> {
  var swaps = List<(Kind, Kind)>()
  for first, a in Kind.all {
    for b in Kind.all[first..] {
      if rng.below(4) > 0 { swaps.push((a, b)) }
    }
  }

  swaps
}

// One step of a pattern for each of `count` products, which take turns at some number of settings.
fn drawn_column(edit rng: random.Rng, count: Size) -> List<Step> {
  settings = [1, 1, 1, 2, 3, 11, count][rng.below(7)]
  (kind, size) = (Kind.all[rng.below(Kind.all.size)], 1 + rng.below(3))
  List.filled_by(count, i => {
    turn = i % settings
    (corner, side) = (50 + 3000 * turn / settings, 3500 * size)
    match kind {
      :crop => crop(corner, corner, side, side)
      :smooth => :smooth(size + turn % 5)
      :sharpen => :sharpen(size + turn % 5)
      :shrink => :shrink([step.Factor(1.5), 2, 2.5, 4][(size + turn) % 4])
      :calibrate => :calibrate(90 + size + turn)
    }
  })
}

// Products on one pattern that's drawn from the seed, with nothing shared and most swaps declared.
pub fn drawn_pattern(seed: u64, count: Size, length: Size) -> Recipe {
  var rng = random.new(seed)
  columns = List.filled_by(length, _ => drawn_column(edit rng, count))
  branches = List.filled_by(count, i => branch("P{i}", 0, columns.map(column => column[i])))
  declaring(recipe_of(branches, large_source), most_swaps(edit rng))
}
