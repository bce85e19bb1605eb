// A recipe with all that's worked out from it.
import ./ground
import ./outline { Row }
import ./plan { Stage }
import ./recipe { Place, Recipe }
import ./workload { Workload, adds_up }

pub type Night {
  pub readonly recipe: Recipe,
  pub readonly rows: List<Row>,
  pub readonly stages: List<Stage>,
  pub readonly workload: Workload,
}
  // Whatever is shown was worked out from this very recipe.
  claim plan.is_plan_of(@recipe, @stages) and @rows == plan.rows_in(@stages)
  claim adds_up(@recipe.settings.source, @stages, @workload)

// Fails if one of the products would be empty.
pub fn Night.of(take recipe: Recipe) -> Night {
  claim if succeeds { result.recipe == old recipe }
  claim fails == any branch in (old recipe).branches {
    ground.is_empty((old recipe).settings.source, branch.product)
  }

  stages = plan.stages_of(recipe)
  Night {
    rows: stages.map(stage => stage.row),
    workload: workload.add_up(recipe.settings.source, stages),
    recipe,
    stages,
  }
}

pub fn Night.row_at(self, place: Place) -> Size {
  claim @rows[result].place == place

  @rows.find_where(row => row.place == place) else panic("each node has a row")
}
