// What undo and redo keep of a version. Its areas and costs take far more room than its recipe, so
// they're worked out again, and it shares what it can of the recipe with a snapshot that's like it.
import ./change { Version }
import ./night { Night }
import ./recipe { Branch, Name, Product, Recipe, Settings }
import ./step { Step }
import ./workload { Totals }

// The end of a branch: the steps that come after its shared ones, and its product's name and pin.
data Tip { later_steps: List<Step>, name: Name, is_pinned: Bool }

// A branch without its shared steps. So a step is in one twig however many products are below it,
// and a change by hand leaves nearly every tip as it was.
data Twig { tip: Frozen<Tip>, shared: Size }

pub type Snapshot {
  settings: Settings,
  twigs: List<Twig>,
  selected: Size,
  pub readonly totals: Totals,
}

spec fn is_twig_of(twig: Twig, branch: Branch) -> Bool {
  twig.shared == branch.shared
    and twig.tip.name == branch.product.name
    and twig.tip.is_pinned == branch.product.is_pinned
    and branch.shared <= branch.product.steps.size
    and twig.tip.later_steps == branch.product.steps[branch.shared..]
}

// Whether it has all of the version's recipe, and its selected row.
pub spec fn Snapshot.holds(self, version: Version) -> Bool {
  recipe = version.night.recipe
  recipe.settings == @settings
    and version.selected == @selected
    and recipe.branches.size == @twigs.size
    and every at, twig in @twigs { is_twig_of(twig, recipe.branches[at]) }
}

// `similar` only saves memory. It should be of the version before this one, or after it.
pub fn Snapshot.of(version: Version, similar: Frozen<Snapshot>?) -> Frozen<Snapshot> {
  claim result.holds(version) and result.totals == version.night.workload.totals

  var known = Map<Frozen<Tip>, Frozen<Tip>>()
  if similar is some(other) {
    for twig in other.twigs {
      invariant every key, tip in known { key == tip }

      known[twig.tip] = twig.tip
    }
  }

  recipe = version.night.recipe
  twigs = recipe.branches.map(branch => {
    Product { name, steps, is_pinned } = branch.product
    tip = Frozen.of(Tip { later_steps: copy steps[branch.shared..], name, is_pinned })
    Twig { tip: known.get(tip) else tip, shared: branch.shared }
  })

  Frozen.of(Snapshot {
    settings: recipe.settings,
    twigs,
    selected: version.selected,
    totals: version.night.workload.totals,
  })
}

pub fn Snapshot.restored(self) -> Version {
  claim @holds(result)

  var branches = List<Branch>(), steps = List<Step>()
  for twig in @twigs {
    steps = steps[..twig.shared] + twig.tip.later_steps
    branches.push(Branch {
      product: Product { name: twig.tip.name, steps, is_pinned: twig.tip.is_pinned },
      shared: twig.shared,
    })
  }

  recipe = Recipe.of(@settings, branches) else panic("it was a recipe before")
  night = Night.of(recipe) catch _ { panic("no product was empty before") }
  Version { night: Frozen.of(night), selected: @selected }
}

// So a snapshot gives back the very recipe that it was made of.
pub proof fn snapshot_holds_one_recipe(snapshot: Snapshot, a: Version, b: Version) {
  require snapshot.holds(a), snapshot.holds(b)

  claim a.night.recipe == b.night.recipe and a.selected == b.selected

  same_twigs_same_branches(snapshot.twigs, a.night.recipe, b.night.recipe, snapshot.twigs.size)
}

proof fn same_twigs_same_branches(twigs: [Twig], a: Recipe, b: Recipe, count: Int) {
  require 0 <= count <= twigs.size, a.branches.size == twigs.size, b.branches.size == twigs.size
  require every at, twig in twigs {
    is_twig_of(twig, a.branches[at]) and is_twig_of(twig, b.branches[at])
  }

  claim every at in 0..count { a.branches[at] == b.branches[at] }

  if count > 0 { same_twigs_same_branches(twigs, a, b, count - 1) }
}
