// The state of the interface, and what the engineer can do to it. It knows nothing of the screen.
import ./outline { Row }
import ./recipe { Recipe }

pub type App { pub readonly rows: List<Row>, pub selected: Size = 0 }

pub fn App.new(recipe: Recipe) -> App { App { rows: outline.rows_of(recipe) } }
