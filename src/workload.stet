// Adds up a night's work and storage from the sizes of the areas alone.
//
// Scenes go through one at a time, and each goes through the outline from top to bottom.
part proofs/workload

import ./area { Area }
import ./outline
import ./plan { Stage, rows_in }
import ./recipe { Source }
import ./step { Step }

// `work` is the pixels that a row reads over the whole night. `storage` is the bytes of all the
// images that are held while it runs.
pub data RowCost { work: i128, storage: i128 }

// `delivered` is the bytes of all the night's products.
pub data Totals { work: i128, peak_storage: i128, delivered: i128 }

pub data Workload { costs: List<RowCost>, totals: Totals }

spec fn pixels_in(area: Area) -> Int { (area.x.end - area.x.start) * (area.y.end - area.y.start) }

// The pixels that a row reads in one scene, by the table in README.md.
spec fn pixels_read(stage: Stage) -> Int {
  match stage.row.item {
    :source => stage.grid.width * stage.grid.height
    :step(:crop(_) | :calibrate(_)) | :product(_) => pixels_in(stage.gives)
    :step(:smooth(radius) | :sharpen(radius)) =>
      pixels_in(stage.gives) * (2 * radius + 1) * (2 * radius + 1)
    :step(:shrink(_)) => pixels_in(stage.receives)
  }
}

// The pixels in the images that the first `count` rows make, and that a row from `first` on reads.
spec fn pixels_held(stages: [Stage], count: Int, first: Int) -> Int {
  if count <= 0 or count > stages.size { return 0 }
  is_read = outline.has_child_from(rows_in(stages), count - 1, first)
  pixels_held(stages, count - 1, first)
    + if is_read { pixels_in(stages[count - 1].gives) } else { 0 }
}

spec fn pixels_delivered(stages: [Stage]) -> Int {
  stages.sum(stage => if stage.row.item is :product(_) { pixels_in(stage.gives) } else { 0 })
}

spec fn is_cost_of(source: Source, stages: [Stage], at: Int, cost: RowCost) -> Bool {
  0 <= at < stages.size
    and cost.work == pixels_read(stages[at]) * source.scenes
    and cost.storage == pixels_held(stages, at + 1, at) * source.bytes_per_pixel
}

// Each row's costs, and the totals, are exactly what the sizes add up to.
pub spec fn adds_up(source: Source, stages: [Stage], workload: Workload) -> Bool {
  (costs, totals) = (workload.costs, workload.totals)
  costs.size == stages.size
    and (every at, cost in costs { is_cost_of(source, stages, at, cost) })
    and totals.work == costs.sum(cost => cost.work)
    and (every cost in costs { cost.storage <= totals.peak_storage })
    and (any cost in costs { cost.storage == totals.peak_storage })
    and totals.delivered == pixels_delivered(stages) * source.bytes_per_pixel * source.scenes
}

// The pixels that a step reads in one scene.
pub fn work_of_step(step: Step, receives: Area, gives: Area) -> i128 {
  made = i128(gives.pixels())
  match step {
    :smooth(radius) | :sharpen(radius) => made * (2 * radius + 1) * (2 * radius + 1)
    :shrink(_) => receives.pixels()
    :crop(_) | :calibrate(_) => made
  }
}

fn work_per_scene(stage: Stage) -> i128 {
  :step(step) = stage.row.item else return stage.gives.pixels()
  work_of_step(step, stage.receives, stage.gives)
}

// The source gives the whole scene, and each other row receives what its parent gives.
spec fn is_chain(stages: [Stage]) -> Bool {
  outline.is_tree_shaped(rows_in(stages))
    and stages[0].gives == stages[0].grid.area()
    and every at in 1..stages.size { stages[at].receives == stages[stages[at].row.parent].gives }
}

// A step holds its input and its output while it runs, and an image is dropped once the last row
// that reads it has run. A product is written straight out, so it isn't held.
pub fn add_up(source: Source, stages: [Stage]) -> Workload {
  proved require is_chain(stages)

  claim adds_up(source, stages, result)

  var costs = List<RowCost>(), held: i128 = 0
  var totals = Totals { work: 0, peak_storage: 0, delivered: 0 }
  for at, stage in stages {
    invariant costs.size == at and every i, cost in costs { is_cost_of(source, stages, i, cost) }
    invariant held == pixels_held(stages, at, at) * source.bytes_per_pixel
    invariant if at == 0 {
      totals.peak_storage == 0
    } else {
      any cost in costs { cost.storage == totals.peak_storage }
    }

    invariant totals.delivered
      == pixels_delivered(stages[..at]) * source.bytes_per_pixel * source.scenes

    proof own_output_is_held(stages, at)
    proof last_reader_drops(stages, at + 1, at)
    output_bytes = i128(stage.gives.pixels()) * source.bytes_per_pixel
    if stage.row.item is :product(_) {
      totals.delivered += output_bytes * source.scenes
    } else {
      held += output_bytes
    }

    cost = RowCost { work: work_per_scene(stage) * source.scenes, storage: held }
    costs.push(cost)
    totals.work += cost.work
    totals.peak_storage = max(totals.peak_storage, cost.storage)

    if stage.row.item is not :source and stage.row.is_last_child {
      held -= i128(stage.receives.pixels()) * source.bytes_per_pixel
    }
  }

  Workload { costs, totals }
}
