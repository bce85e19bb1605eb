// The changes that the engineer can make at the selected node of a recipe.
import ./night { Night }
import ./recipe { Place, Recipe }

pub type Change = run_earlier | run_later

// A night, and the row that's selected in it.
pub data Version { night: Frozen<Night>, selected: Size }

// Why a change wasn't made, in words for the engineer.
pub data Refused { reason: Text }

// Returns the place of the node that should be selected next.
fn Change.apply(self, edit recipe: Recipe, place: Place) -> Place {
  match self {
    :run_earlier => recipe.run_earlier(place)
    :run_later => recipe.run_later(place)
  }
}

pub fn Version.place(self) -> Place { @night.rows[@selected].place }

pub fn Version.after(self, change: Change) -> Version {
  var changed = copy @night.recipe
  place = change.apply(edit changed, @place()) catch refusal {
    fail Refused { reason: refusal.reason() }
  }

  next = Night.of(changed) catch empty { fail Refused { reason: empty.reason() } }
  Version { selected: next.row_at(place), night: Frozen.of(next) }
}
