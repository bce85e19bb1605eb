// Why each kind of change keeps the products' names apart and keeps their pins, and why moving
// steps neither adds nor loses one.
part of recipe

proof fn same_tags_count_alike(a: [Product], b: [Product], tag: Tag) {
  require a.size == b.size, every i in 0..a.size { has_tag(a[i], tag) == has_tag(b[i], tag) }

  claim count_tagged(a, tag) == count_tagged(b, tag)

  if a.size > 0 { same_tags_count_alike(a[..a.size - 1], b[..b.size - 1], tag) }
}

proof fn tags_are_here_or_elsewhere(recipe: Recipe, first: Int, count: Int, tag: Tag) {
  require 0 <= first <= first + count <= recipe.branches.size

  claim tag_count(recipe, tag)
    == count_tagged(products_of(recipe.branches)[first..first + count], tag)
      + count_tagged(other_products(recipe, first, count), tag)
}

pub proof fn reordering_keeps_tag(after: Recipe, before: Recipe, tag: Tag) {
  require keeps_products(after, before)

  claim tag_count(after, tag) == tag_count(before, tag)
}

pub proof fn rearranging_keeps_tag(after: Recipe, before: Recipe, routes: [Route], tag: Tag) {
  require is_rearranged(after, before, routes)

  claim tag_count(after, tag) == tag_count(before, tag)

  was = products_of(before.branches)
  (listed, all) = (routes.map(route => Int(route.branch)), range_list(0, was.size))
  permutation_map(listed, all, at => was.get(at) else was[0])
  prove all.map(at => was.get(at) else was[0]) == was
  same_tags_count_alike(products_of(after.branches), listed.map(at => was.get(at) else was[0]), tag)
}

pub proof fn trading_keeps_tag(
  after: Recipe,
  first: Size,
  before: Recipe,
  node: Place,
  upper: Int,
  tag: Tag,
) {
  require is_traded(after, first, before, node, upper)

  claim tag_count(after, tag) == tag_count(before, tag)

  count = before.end_of(node) - node.branch

  // A tag is on one of the products whose steps were traded, or on one of the others.
  tags_are_here_or_elsewhere(after, first, count, tag)

  // The same was so before.
  tags_are_here_or_elsewhere(before, node.branch, count, tag)
  same_tags_count_alike(
    products_of(after.branches)[first..first + count],
    products_of(before.branches)[node.branch..node.branch + count],
    tag,
  )
}

// This is for the changes that leave each product in its position.
pub proof fn editing_keeps_tag(after: Recipe, before: Recipe, tag: Tag) {
  require after.branches.size == before.branches.size
  require every i in 0..before.branches.size {
    has_tag(after.branches[i].product, tag) == has_tag(before.branches[i].product, tag)
  }

  claim tag_count(after, tag) == tag_count(before, tag)
}

pub proof fn extra_product_adds_its_tag(more: Recipe, fewer: Recipe, branch: Size, tag: Tag) {
  require has_extra_product(more, fewer, branch)

  claim tag_count(more, tag)
    == tag_count(fewer, tag) + Int(has_tag(more.branches[branch].product, tag))
}

pub proof fn renaming_keeps_names(after: Recipe, before: Recipe, branch: Size, name: Name) {
  require is_renamed(after, before, branch, name), may_rename(before, branch, name)

  claim keeps_names_apart(after, before)
}

pub proof fn rearranging_spares_pinned(after: Recipe, before: Recipe, routes: [Route], at: Int) {
  require is_rearranged(after, before, routes), 0 <= at < before.branches.size

  claim if before.branches[at].product.is_pinned {
    any branch in after.branches { branch.product == before.branches[at].product }
  }
}

// Each product has the name of one that was there before, and the same steps in some order.
pub spec fn only_reorders(after: Recipe, before: Recipe) -> Bool {
  after.settings.source == before.settings.source and every now in after.branches {
    any was in before.branches {
      now.product.name == was.product.name and is_permutation(now.product.steps, was.product.steps)
    }
  }
}

pub proof fn trading_only_reorders(
  after: Recipe,
  first: Size,
  before: Recipe,
  node: Place,
  upper: Int,
) {
  require is_traded(after, first, before, node, upper)

  claim only_reorders(after, before)

  count = before.end_of(node) - node.branch
  prove every i, now in after.branches {
    any was in before.branches {
      now.product.name == was.product.name and is_permutation(now.product.steps, was.product.steps)
    }
  } by {
    if first <= i < first + count {
      was = before.branches[node.branch + (i - first)].product
      prove now.product.steps == was.steps.swapped(upper, upper + 1)
    } else {
      k = if i < first { i } else { i - count }
      prove now.product == before.branches[if k < node.branch { k } else { k + count }].product
    }
  }
}

proof fn each_once_is_permutation(order: [Int]) {
  require every at in order { 0 <= at < order.size }
  require order.all_distinct(at => at)

  claim is_permutation(order, range_list(0, order.size))

  pigeonhole_in_range(order, at => at, 0, order.size)
  if order.find(order.size - 1) is some(at) { each_once_is_permutation(order.without(at)) }
}

proof fn following_only_reorders(branch: Branch, route: Route, before: Recipe) {
  require follows(branch, route, before)

  spec steps = before.branches[route.branch].product.steps
  claim is_permutation(branch.product.steps, steps)

  if steps.size > 0 {
    (order, all) = (route.order.map(at => Int(at)), range_list(0, steps.size))
    each_once_is_permutation(order)
    prove all.map(at => steps.get(at) else steps[0]) == steps
    prove order.map(at => steps.get(at) else steps[0]) == branch.product.steps
  }
}

pub proof fn rearranging_only_reorders(after: Recipe, before: Recipe, routes: [Route]) {
  require is_rearranged(after, before, routes)

  claim only_reorders(after, before)

  prove every at, now in after.branches {
    is_permutation(now.product.steps, before.branches[routes[at].branch].product.steps)
  } by {
    following_only_reorders(now, routes[at], before)
  }
}
