// Makes random changes, and checks each against the outline that the engineer sees.
import ./outline { Item, Row }
import ./samples { Sample, Scene, Sketch, areas_by_product, forked, sketched }

type Attempt =
  | up
  | down
  | earlier
  | later
  | unshare
  | merge(u8)
  | add(Position, Sample)
  | branch_off
  | pin
  | remove

// The rows on the way from the source to this one, not counting the source.
fn path_to(rows: [Row], at: Size) -> List<Size> {
  if at == 0 { [] } else { path_to(rows, rows[at].parent) + [at] }
}

fn step_in(row: Row) -> Step? {
  if row.item is :step(step) { step } else { none }
}

// What the outline says that each product goes through, with the steps of two rows traded.
fn steps_by_product(rows: [Row], traded: (Size, Size)? = none) -> Map<Text, List<Step>> {
  var products = Map<Text, List<Step>>()
  for at, row in rows {
    :product(name) = row.item else continue
    var path = path_to(rows, at)
    if traded is some((upper, lower)) and path.find(lower) is some(depth) {
      expect path[depth - 1] == upper
      path.swap(depth - 1, depth)
    }

    products[name] = path.filter_map(passed => step_in(rows[passed]))
  }

  products
}

fn children(rows: [Row], parent: Size) -> List<Size> {
  List.filled_by(rows.size, at => Size(at)).filter(at => at > 0 and rows[at].parent == parent)
}

fn attempt(before: Version, change: Change) -> Version? {
  before.after(change) catch Refused(_) { none }
}

fn check_swap(
  before: Version,
  change: Change,
  upper: Size,
  lower: Size,
  declared: [(Kind, Kind)],
) -> Version? {
  rows = before.night.rows
  kinds = [upper, lower].filter_map(at => step_in(rows[at]).map(step => step.kind()))
  is_allowed = kinds is [a, b] and (declared.has((a, b)) or declared.has((b, a)))
  outcome = attempt(before, change)
  expect (outcome is not none) == is_allowed

  after = try outcome
  expect steps_by_product(after.night.rows) == steps_by_product(rows, (upper, lower))
  expect after.night.rows[after.selected].item == rows[before.selected].item

  // A step that was passed is copied only if another branch goes on using it.
  expect after.night.rows.size == rows.size + if children(rows, upper).size > 1 { 1 } else { 0 }
  expect areas_by_product(after.night.value) == areas_by_product(before.night.value)
  after
}

fn check_keeps_products(before: Version, change: Change, added_rows: Int) -> Version? {
  after = try attempt(before, change)
  expect steps_by_product(after.night.rows) == steps_by_product(before.night.rows)
  expect areas_by_product(after.night.value) == areas_by_product(before.night.value)
  expect after.night.rows.size == before.night.rows.size + added_rows
  expect after.night.rows[after.selected].item == before.night.rows[before.selected].item
  after
}

fn check(before: Version, tried: Attempt, declared: [(Kind, Kind)], turn: Int) -> Version? {
  rows = before.night.rows
  at = before.selected
  match tried {
    :up => check_swap(before, :move_up, rows[at].parent, at, declared)
    :down => if children(rows, at) is [only] {
      check_swap(before, :move_down, at, only, declared)
    } else {
      expect attempt(before, :move_down) is none
      none
    }
    :earlier => check_keeps_products(before, :run_earlier, 0)
    :later => check_keeps_products(before, :run_later, 0)
    :unshare => check_keeps_products(before, :unshare, 1)
    :merge(choice) => {
      twins = children(rows, rows[at].parent).filter(
        other => other != at and rows[at].item is :step(_) and rows[other].item == rows[at].item
      )
      expect before.merge_offers() == twins.map(twin => rows[twin].place)
      if twins.is_empty() { return none }
      after = check_keeps_products(before, :merge(rows[twins[choice % twins.size]].place), -1)
      expect after is not none
      after
    }
    :add(position, sample) => {
      after = before.after(:add_step(position, sample.step))
      expect after.after(:remove_step).night.recipe == before.night.recipe
      after
    }
    :branch_off => {
      after = before.after(:add_product("New {turn}"))
      expect after.after(:remove_product).night.recipe == before.night.recipe
      after
    }
    :pin => {
      outcome = check_keeps_products(before, :toggle_pin, 0)
      expect (outcome is not none) == (rows[at].item is :product(_))
      after = try outcome
      expect after.night.stages == before.night.stages
      expect after.night.workload == before.night.workload
      after
    }
    :remove => match rows[at].item {
      :source => none
      :step(_) => before.after(:remove_step)
      :product(_) => attempt(before, :remove_product)
    }
  }
}

test "each change does what it says to the outline, and nothing else" (
  scene: Scene,
  sketches: List<Sketch>,
  forbidden: List<(Kind, Kind)>,
  attempts: List<(u8, Attempt)>,
) {
  var start = sketched(scene, sketches), declared = List<(Kind, Kind)>()
  for first, a in Kind.all {
    for b in Kind.all[first..] {
      if forbidden.has((a, b)) { continue }
      start.toggle_swap(a, b)
      declared.push((a, b))
    }
  }

  var version = Version { night: Frozen.of(Night.of(start)), selected: 0 }
  var pinned = Set<Text>()
  for turn, (row, tried) in attempts.first_items(30) {
    version.selected = row % version.night.rows.size
    if tried is :pin and version.night.rows[version.selected].item is :product(name) {
      if pinned.has(name) { _ = pinned.swap_remove(name) } else { _ = pinned.add(name) }
    }

    if check(version, tried, declared, turn) is some(next) { version = next }
    for branch in version.night.recipe.branches {
      expect branch.product.is_pinned == pinned.has(branch.product.name)
    }

    listed = Map.of(
      version.night.recipe.branches,
      branch => ("{branch.product.name}", branch.product.steps),
    )
    expect steps_by_product(version.night.rows) == listed
  }
}

test "a shared crop that misses one of its products is refused" {
  version = Version { night: Frozen.of(Night.of(forked())), selected: 0 }
  expect version.after(:add_step(:below, Sample.corner_crop.step)) fails Refused {
    reason: "the crops of Farm leave nothing of the scene",
  }
}
