// The state of the interface, and what the engineer can do to it. It knows nothing of the screen.
import ./outline { Row }
import ./plan { Stage }
import ./recipe { Recipe }
import ./workload { Workload }

// A recipe with all that's worked out from it.
pub type Night {
  pub readonly recipe: Recipe,
  pub readonly rows: List<Row>,
  pub readonly stages: List<Stage>,
  pub readonly workload: Workload,
}

pub fn Night.of(take recipe: Recipe) -> Night {
  stages = plan.stages_of(recipe)
  Night {
    workload: workload.add_up(recipe.source, stages),
    rows: stages.map(stage => stage.row),
    recipe,
    stages,
  }
}

// The state is copied at every key, so its large parts are frozen.
pub type App { pub readonly night: Frozen<Night>, pub readonly selected: Size = 0 }

pub fn App.new(take recipe: Recipe) -> App { App { night: Frozen.of(Night.of(recipe)) } }

pub fn App.stage(self) -> read Stage { @night.stages[@selected] }

pub fn App.select(edit self, row: Size) { @selected = row }
