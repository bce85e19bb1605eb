// The changes that the engineer can make at the selected node of a recipe.
part proofs/change

import ./ground
import ./night { Night }
import ./recipe {
  LimitMb, Name, Place, Position, Recipe, Refusal, Route, Settings, Source, Tag, are_twins,
  branches_off, depth_of_new_step, has_extra_product, has_passed, is_free, is_joined,
  is_pin_toggled, is_rearranged, is_renamed, is_spliced, is_split_off, is_toggled, is_traded,
  keeps_names_apart, keeps_products, may_move_down, may_move_up, may_rename, pin_count,
  shares_step_above, tag_count, was_passed,
}
import ./step { Kind, Step }
import ./workload { Totals }

pub type Change =
  | move_up
  | move_down
  | toggle_swap(Kind, Kind)
  | run_earlier
  | run_later
  | unshare
  | merge(Place)
  | rearrange(List<Route>)
  | set_source(Source)
  | set_limit(LimitMb)
  | add_step(Position, Step)
  | set_step(Step)
  | remove_step
  | add_product(Name)
  | rename_product(Name)
  | toggle_pin
  | remove_product

// A night, and the row that's selected in it.
pub data Version { night: Frozen<Night>, selected: Size }

// Why a change wasn't made, in words for the engineer.
pub data Refused { reason: Text }

// What each change does to the products, when it's made at `from` and leaves `to` selected.
spec fn Change.leads_to(self, after: Recipe, to: Place, before: Recipe, from: Place) -> Bool {
  match self {
    :move_up => is_traded(after, to.branch, before, from, from.depth - 2)
    :move_down => is_traded(after, to.branch, before, from, from.depth - 1)
    :toggle_swap(a, b) => is_toggled(after, before, a, b)
    :run_earlier => keeps_products(after, before) and was_passed(after, to, before, from)
    :run_later => keeps_products(after, before) and has_passed(after, before, from)
    :unshare => keeps_products(after, before) and is_split_off(after, to, before, from)
    :merge(other) => keeps_products(after, before) and is_joined(after, to, before, from, other)
    :rearrange(routes) => is_rearranged(after, before, routes)
      and to == Place { branch: 0, depth: 0 }
    :set_source(source) =>
      after.settings == Settings { ..before.settings, source } and after.branches == before.branches
    :set_limit(limit) => after.settings == Settings { ..before.settings, storage_limit_mb: limit }
      and after.branches == before.branches
    :add_step(position, step) => to.depth == depth_of_new_step(before, from, position)
      and is_spliced(after, before, from, to.depth - 1, to.depth - 1, [step])
    :set_step(step) => is_spliced(after, before, from, from.depth - 1, from.depth, [step])
    :remove_step => is_spliced(after, before, from, from.depth - 1, from.depth, [])
    :add_product(name) => has_extra_product(after, before, to.branch)
      and branches_off(after.branches[to.branch], name, before, from)
    :rename_product(name) => is_renamed(after, before, from.branch, name)
    :toggle_pin => is_pin_toggled(after, before, from.branch)
    :remove_product => has_extra_product(before, after, from.branch)
  }
}

// Whether the change may be made at that node, as long as it leaves every product some pixels.
spec fn Change.is_allowed(self, recipe: Recipe, at: Place) -> Bool {
  match self {
    :move_up => may_move_up(recipe, at)
    :move_down => may_move_down(recipe, at)
    :run_earlier => recipe.previous_sibling(at) is not none
    :run_later => recipe.next_sibling(at) is not none
    :unshare => shares_step_above(recipe, at)
    :merge(other) => are_twins(recipe, at, other)
    :rearrange(routes) => recipe.rearranged(routes) is not none
    :add_product(name) => is_free(recipe, name)
    :rename_product(name) => may_rename(recipe, at.branch, name)
    :toggle_pin => recipe.is_product(at)
    :remove_product => recipe.branches.size > 1
    else => true
  }
}

spec fn Change.empties_a_product(self, before: Recipe, from: Place) -> Bool {
  any after: Recipe, to: Place {
    @leads_to(after, to, before, from)
      and any branch in after.branches { ground.is_empty(after.settings.source, branch.product) }
  }
}

// Each product has the name, the size and the place of one that was there before.
spec fn keeps_areas(after: Recipe, before: Recipe) -> Bool {
  after.settings.source == before.settings.source and every now in after.branches {
    any was in before.branches {
      now.product.name == was.product.name
        and ground.has_same_area(before.settings.source, now.product, was.product)
    }
  }
}

// Returns the place of the node that should be selected next.
fn Change.apply(self, edit recipe: Recipe, place: Place) -> Place {
  claim succeeds == @is_allowed(old recipe, place)
  claim if succeeds { @leads_to(recipe, result, old recipe, place) }

  match self {
    :move_up => return recipe.move_up(place)
    :move_down => return recipe.move_down(place)
    :toggle_swap(a, b) => recipe.toggle_swap(a, b)
    :run_earlier => return recipe.run_earlier(place)
    :run_later => return recipe.run_later(place)
    :unshare => return recipe.unshare(place)
    :merge(other) => return recipe.merge(place, other)
    :rearrange(routes) => {
      recipe = recipe.rearranged(routes) else fail Refusal.out_of_reach
      return Place { branch: 0, depth: 0 }
    }
    :set_source(source) => recipe.settings.source = source
    :set_limit(limit) => recipe.settings.storage_limit_mb = limit
    :add_step(position, step) => return recipe.add_step(place, position, step)
    :set_step(step) => recipe.set_step(place, step)
    :remove_step => recipe.remove_step(place)
    :add_product(name) => return recipe.add_product(place, name)
    :rename_product(name) => recipe.rename_product(place.branch, name)
    :toggle_pin => recipe.toggle_pin(place)
    :remove_product => return recipe.remove_product(place.branch)
  }

  place
}

pub fn Version.place(self) -> Place { @night.rows[@selected].place }

pub fn Version.after(self, change: Change) -> Version {
  claim if succeeds {
    change.is_allowed(@night.recipe, @place())
  } else {
    not change.is_allowed(@night.recipe, @place())
      or change.empties_a_product(@night.recipe, @place())
  }

  claim if succeeds {
    change.leads_to(result.night.recipe, result.place(), @night.recipe, @place())
  }

  claim if succeeds { keeps_names_apart(result.night.recipe, @night.recipe) }

  // No pin comes or goes as a side effect.
  claim if succeeds {
    change is :toggle_pin | :remove_product
      or pin_count(result.night.recipe) == pin_count(@night.recipe)
  }

  // Moving steps, by hand or in a proposal, changes no product's size or place.
  claim if succeeds and change is :move_up | :move_down | :rearrange(_) {
    keeps_areas(result.night.recipe, @night.recipe)
  }

  var changed = copy @night.recipe
  place = change.apply(edit changed, @place()) catch refusal {
    fail Refused { reason: refusal.reason() }
  }

  proof change.keeps_names_and_pins(changed, place, @night.recipe, @place())
  proof change.moves_keep_areas(changed, place, @night.recipe, @place())
  next = Night.of(changed) catch empty { fail Refused { reason: empty.reason() } }
  Version { selected: next.row_at(place), night: Frozen.of(next) }
}

// The night's totals if the change were made, or none if it can't be.
pub fn Version.totals_after(self, change: Change) -> Totals? {
  next = @after(change) catch Refused(_) { return none }
  next.night.workload.totals
}

pub fn Version.merge_offers(self) -> List<Place> { @night.recipe.merge_offers(@place()) }

// What a change at the selected row would do, for the engineer to see before making it.
pub data Preview { title: Text, totals: Totals }

pub fn Version.previews(self) -> List<Preview> {
  var changes: List<(Str, Change)> = [
    ("K up", :move_up),
    ("J down", :move_down),
    ("p unshare", :unshare),
  ]
  if @merge_offers().first() is some(other) { changes.push(("m merge", :merge(other))) }
  changes.filter_map(((title, change)) => Preview { title, totals: try @totals_after(change) })
}
