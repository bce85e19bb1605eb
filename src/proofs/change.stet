// Picks the lemma that each kind of change needs, for the claims of `Version.after`.
part of change

proof fn Change.keeps_tag(self, after: Recipe, to: Place, before: Recipe, from: Place, tag: Tag) {
  require @is_allowed(before, from), @leads_to(after, to, before, from)

  spec (now, was) = (tag_count(after, tag), tag_count(before, tag))
  claim if tag is :pinned {
    self is :toggle_pin | :remove_product or now == was
  } else {
    now <= max(was, 1)
  }

  match self {
    :move_up => recipe.trading_keeps_tag(after, to.branch, before, from, from.depth - 2, tag)
    :move_down => recipe.trading_keeps_tag(after, to.branch, before, from, from.depth - 1, tag)
    :run_earlier | :run_later | :unshare | :merge(_) =>
      recipe.reordering_keeps_tag(after, before, tag)
    :rearrange(routes) => recipe.rearranging_keeps_tag(after, before, routes, tag)
    :add_step(_, _) | :set_step(_) | :remove_step => recipe.editing_keeps_tag(after, before, tag)
    :toggle_pin => if tag is :named(_) { recipe.editing_keeps_tag(after, before, tag) }
    :rename_product(name) => if tag is :pinned {
      recipe.editing_keeps_tag(after, before, tag)
    } else {
      recipe.renaming_keeps_names(after, before, from.branch, name)
    }
    :add_product(_) => recipe.extra_product_adds_its_tag(after, before, to.branch, tag)
    :remove_product => recipe.extra_product_adds_its_tag(before, after, from.branch, tag)
    :toggle_swap(_, _) | :set_source(_) | :set_limit(_) => {}
  }
}

proof fn Change.keeps_names_and_pins(self, after: Recipe, to: Place, before: Recipe, from: Place) {
  require @is_allowed(before, from), @leads_to(after, to, before, from)

  claim keeps_names_apart(after, before)
  claim self is :toggle_pin | :remove_product or pin_count(after) == pin_count(before)

  @keeps_tag(after, to, before, from, :pinned)
  prove every name: Name {
    tag_count(after, :named(name)) <= max(tag_count(before, :named(name)), 1)
  } by {
    @keeps_tag(after, to, before, from, :named(name))
  }
}

proof fn Change.moves_keep_areas(self, after: Recipe, to: Place, before: Recipe, from: Place) {
  require @leads_to(after, to, before, from)

  claim self is not :move_up | :move_down | :rearrange(_) or keeps_areas(after, before)

  match self {
    :move_up => recipe.trading_only_reorders(after, to.branch, before, from, from.depth - 2)
    :move_down => recipe.trading_only_reorders(after, to.branch, before, from, from.depth - 1)
    :rearrange(routes) => recipe.rearranging_only_reorders(after, before, routes)
    else => {}
  }

  prove every a: recipe.Product, b: recipe.Product {
    if is_permutation(a.steps, b.steps) { ground.has_same_area(before.settings.source, a, b) }
  } by {
    ground.order_keeps_area(before.settings.source, a, b)
  }
}
