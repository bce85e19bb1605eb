// Picks the lemma that each kind of change needs, for the claims of `Version.after`.
part of change

proof fn Change.keeps_names(self, after: Recipe, to: Place, before: Recipe, from: Place) {
  require @is_allowed(before, from), @leads_to(after, to, before, from)

  claim keeps_names_apart(after, before)

  match self {
    :move_up => recipe.trading_keeps_names(after, to.branch, before, from, from.depth - 2)
    :move_down => recipe.trading_keeps_names(after, to.branch, before, from, from.depth - 1)
    :run_earlier | :run_later | :unshare | :merge(_) => recipe.reordering_keeps_names(after, before)
    :rearrange(routes) => recipe.rearranging_keeps_names(after, before, routes)
    :add_step(_, _) | :set_step(_) | :remove_step | :toggle_pin =>
      recipe.splicing_keeps_names(after, before)
    :add_product(_) => recipe.extra_product_keeps_names(after, before, to.branch)
    :remove_product => recipe.extra_product_keeps_names(before, after, from.branch)
    :rename_product(name) => recipe.renaming_keeps_names(after, before, from.branch, name)
    :toggle_swap(_, _) | :set_source(_) | :set_limit(_) => {}
  }
}

proof fn Change.keeps_pins(self, after: Recipe, to: Place, before: Recipe, from: Place) {
  require @leads_to(after, to, before, from)

  claim self is :toggle_pin | :remove_product or pin_count(after) == pin_count(before)

  match self {
    :move_up => recipe.trading_keeps_pins(after, to.branch, before, from, from.depth - 2)
    :move_down => recipe.trading_keeps_pins(after, to.branch, before, from, from.depth - 1)
    :run_earlier | :run_later | :unshare | :merge(_) => recipe.reordering_keeps_pins(after, before)
    :rearrange(routes) => recipe.rearranging_keeps_pins(after, before, routes)
    :add_step(_, _) | :set_step(_) | :remove_step | :rename_product(_) =>
      recipe.editing_keeps_pins(after, before)
    :add_product(_) => recipe.pins_are_here_or_elsewhere(after, to.branch, 1)
    :toggle_swap(_, _) | :set_source(_) | :set_limit(_) | :toggle_pin | :remove_product => {}
  }
}

proof fn Change.moves_keep_areas(self, after: Recipe, to: Place, before: Recipe, from: Place) {
  require @leads_to(after, to, before, from)

  claim self is not :move_up | :move_down | :rearrange(_) or keeps_areas(after, before)

  match self {
    :move_up => recipe.trading_only_reorders(after, to.branch, before, from, from.depth - 2)
    :move_down => recipe.trading_only_reorders(after, to.branch, before, from, from.depth - 1)
    :rearrange(routes) => recipe.rearranging_only_reorders(after, before, routes)
    else => {}
  }

  prove every a: recipe.Product, b: recipe.Product {
    if is_permutation(a.steps, b.steps) { ground.has_same_area(before.settings.source, a, b) }
  } by {
    ground.order_keeps_area(before.settings.source, a, b)
  }
}
