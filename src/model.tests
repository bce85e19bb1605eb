// A slow model of a night, written from README.md. It follows single pixels and does no rounding,
// and it calls none of the program's code.
import big { Integer }
import ./area { Area, Span }
import ./recipe { Branch, Place, Recipe }
import ./step { Step, Window }
import ./workload { RowCost, Totals, Workload }

type Axis = x | y

// A row's columns or lines of pixels, along one axis.
data Pixels { must_read: List<Int>, receives: List<Int>, gives: List<Int> }

pub data ModelRow { place: Place, must_read: Area, receives: Area, gives: Area }

fn numbers(start: Int, end: Int) -> List<Int> { List.filled_by(end - start, n => start + n) }

fn touches(step: Step, made: Int, received: Int) -> Bool {
  match step {
    :crop(_) | :calibrate(_) => made == received
    :smooth(radius) | :sharpen(radius) => (made - received).abs() <= radius
    :shrink(factor) => max(made * factor.units, received * 100)
      < min((made + 1) * factor.units, (received + 1) * 100)
  }
}

fn is_in(window: Window, axis: Axis, pixel: Int) -> Bool {
  match axis {
    :x => window.x <= pixel < window.x + window.width
    :y => window.y <= pixel < window.y + window.height
  }
}

// The pixels of the whole image after the steps. Each shrink makes any that its input touches.
fn whole_image(steps: [Step], scene: [Int]) -> List<Int> {
  var image = copy scene
  for step in steps {
    if step is not :shrink(_) { continue }
    image = image.filter(made => image.any(pixel => touches(step, made, pixel)))
  }

  image
}

// The pixels that overlap the ground, where a pixel's side is all the shrinks multiplied together.
fn overlapping(steps: [Step], ground: Span) -> List<Int> {
  var side = Integer.from_int(1), scene_side = Integer.from_int(1)
  for step in steps {
    :shrink(factor) = step else continue
    (side, scene_side) = (side.mul_int(factor.units), scene_side.mul_int(100))
  }

  (start, end) = (scene_side.mul_int(ground.start), scene_side.mul_int(ground.end))
  numbers(0, ground.end).filter(pixel => {
    side.mul_int(pixel).compare(end) < 0 and side.mul_int(pixel + 1).compare(start) > 0
  })
}

// The pixels that a product depends on, in the image that its first `done` steps leave.
fn needed_after(steps: [Step], done: Int, axis: Axis, scene: [Int]) -> List<Int> {
  inside = scene.filter(pixel => steps.all(step => {
    if step is :crop(window) { is_in(window, axis, pixel) } else { true }
  }))

  var needed = overlapping(steps, span_of(inside))
  for at in reverse done..steps.size {
    needed = whole_image(steps[..at], scene)
      .filter(pixel => needed.any(made => touches(steps[at], made, pixel)))
  }

  needed
}

// The same for several products, with any gaps between their pixels filled in.
fn needed_by(branches: [Branch], done: Int, axis: Axis, scene: [Int]) -> List<Int> {
  span = span_of(branches.flat_map(branch => needed_after(branch.product.steps, done, axis, scene)))
  numbers(span.start, span.end)
}

fn span_of(pixels: [Int]) -> Span {
  (some(first), some(last)) = (pixels.min(), pixels.max()) else panic("no image is empty")
  Span { start: first, end: last + 1 }
}

fn branches_through(recipe: Recipe, place: Place) -> [Branch] {
  rest = recipe.branches[place.branch..]
  rest[..1 + (rest[1..].find_where(branch => branch.shared < place.depth) else rest.size - 1)]
}

fn pixels_of(recipe: Recipe, place: Place, axis: Axis, scene: [Int], receives: [Int]) -> Pixels {
  branches = branches_through(recipe, place)
  must_read = needed_by(branches, max(place.depth - 1, 0), axis, scene)
  steps = branches[0].product.steps
  gives = match steps.get(place.depth - 1) {
    none => if place.depth == 0 { copy scene } else { copy must_read }
    some(:crop(_)) => copy must_read
    some(step) => {
      missing =
        whole_image(steps[..place.depth - 1], scene).filter(pixel => not receives.has(pixel))
      whole_image(steps[..place.depth], scene)
        .filter(made => not missing.any(pixel => touches(step, made, pixel)))
    }
  }

  Pixels { must_read, receives, gives }
}

// Every node, in the order that they run.
fn places_of(recipe: Recipe) -> List<Place> {
  var places: List<Place> = [Place { branch: 0, depth: 0 }]
  for index, branch in recipe.branches {
    for depth in branch.shared + 1..=branch.product.steps.size + 1 {
      places.push(Place { branch: index, depth })
    }
  }

  places
}

// The row whose output a row reads is the latest one that's a level up. The source has none.
fn parent_of(places: [Place], at: Size) -> Size? {
  places[..at].find_last_where(place => place.depth + 1 == places[at].depth)
}

fn along(recipe: Recipe, places: [Place], axis: Axis) -> List<Pixels> {
  scene = numbers(
    0,
    if axis is :x { recipe.settings.source.width } else { recipe.settings.source.height },
  )
  var rows = List<Pixels>()
  for at, place in places {
    receives = if parent_of(places, at) is some(parent) { rows[parent].gives } else { scene }
    rows.push(pixels_of(recipe, place, axis, scene, receives))
  }

  rows
}

fn area_of(x: [Int], y: [Int]) -> Area { Area { x: span_of(x), y: span_of(y) } }

pub fn rows_of(recipe: Recipe) -> List<ModelRow> {
  places = places_of(recipe)
  (x, y) = (along(recipe, places, :x), along(recipe, places, :y))
  List.filled_by(places.size, at => ModelRow {
    place: places[at],
    must_read: area_of(x[at].must_read, y[at].must_read),
    receives: area_of(x[at].receives, y[at].receives),
    gives: area_of(x[at].gives, y[at].gives),
  })
}

fn count(area: Area) -> i128 {
  i128(area.x.end - area.x.start) * (area.y.end - area.y.start)
}

fn pixels_read(step: Step?, row: ModelRow) -> i128 {
  match step {
    some(:smooth(radius) | :sharpen(radius)) =>
      count(row.gives) * numbers(-radius, radius + 1).size.pow(2)
    some(:shrink(_)) => count(row.receives)
    else => count(row.gives)
  }
}

// While a row runs, every image is held that has been made, and that it or a later row reads.
fn pixels_held(rows: [ModelRow], now: Size) -> i128 {
  places = rows.map(row => row.place)
  var held: i128 = 0
  for maker in 0..=now {
    if numbers(now, rows.size).any(reader => parent_of(places, reader) == maker) {
      held += count(rows[maker].gives)
    }
  }

  held
}

pub fn workload_of(recipe: Recipe) -> Workload {
  (source, rows) = (recipe.settings.source, rows_of(recipe))
  var costs = List<RowCost>(), delivered: i128 = 0
  for at, row in rows {
    steps = recipe.branches[row.place.branch].product.steps
    costs.push(RowCost {
      work: pixels_read(steps.get(row.place.depth - 1), row) * source.scenes,
      storage: pixels_held(rows, at) * source.bytes_per_pixel,
    })

    if row.place.depth > steps.size {
      delivered += count(row.gives) * source.bytes_per_pixel * source.scenes
    }
  }

  peak_storage = costs.map(cost => cost.storage).max() else panic("the source has a row")
  Workload { totals: Totals { work: costs.sum(cost => cost.work), peak_storage, delivered }, costs }
}
