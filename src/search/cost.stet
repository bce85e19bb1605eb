// What an arrangement costs, and which of two is better. Costs here are in pixels, for one scene.
import ../area { Area, Grid }
import ../goal
import ../ground
import ../reach
import ../recipe { Recipe }
import ../step { Step }
import ../workload

// What a row gives. `grid` is the whole scene at that resolution.
pub data Image { grid: Grid, area: Area } where grid.area().covers(area)

pub fn Image.of_scene(recipe: Recipe) -> Image {
  grid = ground.scene_grid(recipe.settings.source)
  Image { grid, area: grid.area() }
}

pub fn Image.size(self) -> Int { @area.pixels() }

pub fn Image.widened(self, more: Area) -> Image { Image { ..self, area: @area.hull(more) } }

// What a step makes of this image, if the rows below it must read `wanted`.
pub fn Image.after(self, step: Step, wanted: Area) -> Image {
  area = if step is :crop(_) { wanted } else { reach.can_make(step, @grid, @area) }
  Image { grid: reach.grid_after(step, @grid), area }
}

pub fn Image.work_to_make(self, step: Step, output: Image) -> i128 {
  workload.work_of_step(step, @area, output.area)
}

// `reordered` is the number of products whose steps have changed order.
pub data Cost { work: i128, peak: Int, reordered: Int }

// The lower rank is the better one. Peaks up to the ceiling all fit.
pub fn Cost.rank(self, ceiling: Int) -> (Int, i128, Int, Int) {
  (max(@peak, ceiling), @work, @peak, @reordered)
}

// The highest peak that fits.
pub fn ceiling_of(recipe: Recipe) -> Int {
  if recipe.settings.storage_limit_mb == 0 { return Int.max_value() }
  goal.bytes_in(recipe.settings.storage_limit_mb) / recipe.settings.source.bytes_per_pixel
}
