// Adds up a night's work and storage from the sizes of the areas alone.
//
// Scenes go through one at a time, and each goes through the outline from top to bottom.
import ./plan { Stage }
import ./recipe { Source }

// `work` is the pixels that a row reads over the whole night. `storage` is the bytes of all the
// images that are held while it runs.
pub data Cost { work: i128, storage: i128 }

// `delivered` is the bytes of all the night's products.
pub data Totals { work: i128, peak_storage: i128, delivered: i128 }

pub data Workload { costs: List<Cost>, totals: Totals }

fn work_per_scene(stage: Stage) -> i128 {
  made = i128(stage.gives.pixels())
  match stage.row.item {
    :step(:smooth(radius) | :sharpen(radius)) => made * (2 * radius + 1) * (2 * radius + 1)
    :step(:shrink(_)) => stage.receives.pixels()
    :source | :step(:crop(_) | :calibrate(_)) | :product(_) => made
  }
}

// A step holds its input and its output while it runs, and an image is dropped once the last row
// that reads it has run. A product is written straight out, so it isn't held.
pub fn add_up(source: Source, stages: [Stage]) -> Workload {
  claim result.costs.size == stages.size
  claim result.totals.work == result.costs.sum(cost => cost.work)
  claim every cost in result.costs { cost.storage <= result.totals.peak_storage }

  var costs = List<Cost>(), held: i128 = 0
  var totals = Totals { work: 0, peak_storage: 0, delivered: 0 }
  for stage in stages {
    output_bytes = i128(stage.gives.pixels()) * source.bytes_per_pixel
    if stage.row.item is :product(_) {
      totals.delivered += output_bytes * source.scenes
    } else {
      held += output_bytes
    }

    cost = Cost { work: work_per_scene(stage) * source.scenes, storage: held }
    costs.push(cost)
    totals.work += cost.work
    totals.peak_storage = max(totals.peak_storage, cost.storage)

    if stage.row.item is not :source and stage.row.is_last_child {
      held -= i128(stage.receives.pixels()) * source.bytes_per_pixel
    }
  }

  Workload { costs, totals }
}
