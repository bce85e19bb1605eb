// Why each kind of change keeps the products' names apart, and keeps their pins.
part of recipe

proof fn same_names_count_alike(a: [Product], b: [Product]) {
  require a.size == b.size, every i in 0..a.size { a[i].name == b[i].name }

  claim every name: Name { count_named(a, name) == count_named(b, name) }

  if a.size > 0 { same_names_count_alike(a[..a.size - 1], b[..b.size - 1]) }
}

proof fn names_are_here_or_elsewhere(recipe: Recipe, first: Int, count: Int) {
  require 0 <= first <= first + count <= recipe.branches.size

  claim every name: Name {
    count_named(products_of(recipe.branches), name)
      == count_named(products_of(recipe.branches)[first..first + count], name)
        + count_named(other_products(recipe, first, count), name)
  }
}

pub proof fn reordering_keeps_names(after: Recipe, before: Recipe) {
  require keeps_products(after, before)

  claim keeps_names_apart(after, before)
}

pub proof fn rearranging_keeps_names(after: Recipe, before: Recipe, routes: [Route]) {
  require is_rearranged(after, before, routes)

  claim keeps_names_apart(after, before)

  was = products_of(before.branches)
  (listed, all) = (routes.map(route => Int(route.branch)), range_list(0, was.size))
  permutation_map(listed, all, at => was.get(at) else was[0])
  prove all.map(at => was.get(at) else was[0]) == was
  same_names_count_alike(products_of(after.branches), listed.map(at => was.get(at) else was[0]))
}

pub proof fn trading_keeps_names(
  after: Recipe,
  first: Size,
  before: Recipe,
  node: Place,
  upper: Int,
) {
  require is_traded(after, first, before, node, upper)

  claim keeps_names_apart(after, before)

  count = before.end_of(node) - node.branch
  names_are_here_or_elsewhere(after, first, count)
  names_are_here_or_elsewhere(before, node.branch, count)
  same_names_count_alike(
    products_of(after.branches)[first..first + count],
    products_of(before.branches)[node.branch..node.branch + count],
  )
}

pub proof fn splicing_keeps_names(after: Recipe, before: Recipe) {
  require after.branches.size == before.branches.size
  require every i in 0..before.branches.size {
    after.branches[i].product.name == before.branches[i].product.name
  }

  claim keeps_names_apart(after, before)
}

pub proof fn extra_product_keeps_names(more: Recipe, fewer: Recipe, branch: Size) {
  require has_extra_product(more, fewer, branch)

  claim keeps_names_apart(fewer, more)
  claim if is_free(fewer, more.branches[branch].product.name) { keeps_names_apart(more, fewer) }

  names_are_here_or_elsewhere(more, branch, 1)
}

pub proof fn renaming_keeps_names(after: Recipe, before: Recipe, branch: Size, name: Name) {
  require is_renamed(after, before, branch, name), may_rename(before, branch, name)

  claim keeps_names_apart(after, before)
}

proof fn same_pins_count_alike(a: [Product], b: [Product]) {
  require a.size == b.size, every i in 0..a.size { a[i].is_pinned == b[i].is_pinned }

  claim count_pinned(a) == count_pinned(b)

  if a.size > 0 { same_pins_count_alike(a[..a.size - 1], b[..b.size - 1]) }
}

pub proof fn pins_are_here_or_elsewhere(recipe: Recipe, first: Int, count: Int) {
  require 0 <= first <= first + count <= recipe.branches.size

  claim pin_count(recipe)
    == count_pinned(products_of(recipe.branches)[first..first + count])
      + count_pinned(other_products(recipe, first, count))
}

pub proof fn reordering_keeps_pins(after: Recipe, before: Recipe) {
  require keeps_products(after, before)

  claim pin_count(after) == pin_count(before)
}

pub proof fn rearranging_keeps_pins(after: Recipe, before: Recipe, routes: [Route]) {
  require is_rearranged(after, before, routes)

  claim pin_count(after) == pin_count(before)

  was = products_of(before.branches)
  (listed, all) = (routes.map(route => Int(route.branch)), range_list(0, was.size))
  permutation_map(listed, all, at => was.get(at) else was[0])
  prove all.map(at => was.get(at) else was[0]) == was
  same_pins_count_alike(products_of(after.branches), listed.map(at => was.get(at) else was[0]))
}

pub proof fn rearranging_spares_pinned(after: Recipe, before: Recipe, routes: [Route], at: Int) {
  require is_rearranged(after, before, routes), 0 <= at < before.branches.size

  claim if before.branches[at].product.is_pinned {
    any branch in after.branches { branch.product == before.branches[at].product }
  }
}

pub proof fn trading_keeps_pins(
  after: Recipe,
  first: Size,
  before: Recipe,
  node: Place,
  upper: Int,
) {
  require is_traded(after, first, before, node, upper)

  claim pin_count(after) == pin_count(before)

  // On both sides, a pin is on one of the products whose steps were traded, or on one of the
  // others.
  count = before.end_of(node) - node.branch
  pins_are_here_or_elsewhere(after, first, count)
  pins_are_here_or_elsewhere(before, node.branch, count)
  same_pins_count_alike(
    products_of(after.branches)[first..first + count],
    products_of(before.branches)[node.branch..node.branch + count],
  )
}

pub proof fn editing_keeps_pins(after: Recipe, before: Recipe) {
  require after.branches.size == before.branches.size
  require every i in 0..before.branches.size {
    after.branches[i].product.is_pinned == before.branches[i].product.is_pinned
  }

  claim pin_count(after) == pin_count(before)
}
