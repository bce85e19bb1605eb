import ./model
import ./recipe { Recipe, max_pixel_bytes, max_scenes }
import ./samples { Scene, Sketch, branch, crop, forked, recipe_of, sketched, small_source }
import ./step { Step, max_radius, max_side }

fn workload_of(recipe: Recipe) -> Workload {
  add_up(recipe.settings.source, plan.stages_of(recipe))
}

test "a night of ten scenes, added up by hand" {
  workload = workload_of(forked())
  expect workload.costs.map(cost => cost.work / 10)
    == [10_000, 10_000, 250_000, 400, 400, 300, 300, 10_000, 10_000, 625]

  // The scene is held until Map's calibration has read it.
  expect workload.costs.map(cost => cost.storage / 2)
    == [10_000, 20_000, 30_000, 20_400, 20_400, 20_300, 10_300, 20_000, 10_625, 625]
  expect workload.totals == Totals { work: 2_920_250, peak_storage: 60_000, delivered: 26_500 }
}

test "cropping before smoothing saves work and storage, and delivers the same" {
  late = workload_of(recipe_of([branch("A", 0, [:smooth(2), crop(10, 10, 20, 20)])]))
  early = workload_of(recipe_of([branch("A", 0, [crop(10, 10, 20, 20), :smooth(2)])]))
  expect late.totals == Totals { work: 2_608_000, peak_storage: 40_000, delivered: 8000 }

  // The crop keeps 24×24 pixels.
  expect early.totals == Totals { work: 209_760, peak_storage: 21_152, delivered: 8000 }
}

test "the largest sizes are added up exactly" {
  var recipe = recipe_of([branch("A", 0, [:smooth(max_radius)])])
  recipe.settings.source = Source {
    width: max_side,
    height: max_side,
    bytes_per_pixel: max_pixel_bytes,
    scenes: max_scenes,
  }

  expect workload_of(recipe).totals == Totals {
    work: 40_004_000_300_000_000_000_000_000_000,
    peak_storage: 2_000_000_000_000_000_000,
    delivered: 1_000_000_000_000_000_000_000_000,
  }
}

test "a sharpen is charged for each pixel that it makes, and a shrink for each that it receives" {
  // The last crop needs little, but the first keeps 42×22 pixels for B.
  steps: List<Step> = [crop(0, 0, 100, 60), :sharpen(1), :shrink(2), crop(20, 20, 2, 2)]
  workload = workload_of(
    recipe_of([branch("A", 0, steps), branch("B", 1, [steps[0], crop(11, 11, 42, 22)])], Source {
      ..small_source,
      height: 60,
      scenes: 1,
    })
  )
  expect workload.costs.map(cost => cost.work)
    == [6000, 42 * 22, 40 * 20 * 9, 40 * 20, 1, 1, 42 * 22, 42 * 22]
}

test "each row's work and storage, and the night's totals, are those of a slow model" (
  scene: Scene,
  sketches: List<Sketch>,
) {
  recipe = sketched(scene, sketches)
  expect workload_of(recipe) == model.workload_of(recipe)
}
