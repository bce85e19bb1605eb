// Changes the order in which branches run, which decides how long each image is held.
part of recipe

// Trades two neighboring runs of branches, `first..middle` and `middle..end`, which part company at
// the depth `fork`.
fn Recipe.exchange(edit self, first: Size, middle: Size, end: Size, fork: Size) {
  proved require first < middle < end <= @branches.size
  proved require @branches[first].shared <= fork and @branches[middle].shared == fork
  proved require share_down_to(@branches, first, end, fork)
  proved require end == @branches.size or @branches[end].shared <= fork

  claim keeps_products(self, old self)
  claim @branches.size == old @branches.size and @branches[..first] == (old @branches)[..first]
  claim @branches[first].product == (old @branches)[middle].product

  proof shared_steps_match(@branches, first, end, fork)
  var early = copy @branches[first..middle], late = copy @branches[middle..end]
  late[0].shared = early[0].shared
  early[0].shared = fork
  @branches = @branches[..first] + late + early + @branches[end..]

  spec before = products_of(old @branches)
  prove products_of(@branches)
    == before[..first] + before[middle..end] + before[first..middle] + before[end..]
  proof trading_runs_permutes(before, first, middle, end)
}

proof fn trading_runs_permutes(all: [Product], first: Int, middle: Int, end: Int) {
  require 0 <= first <= middle <= end <= all.size

  claim is_permutation(all[..first] + all[middle..end] + all[first..middle] + all[end..], all)
}

// The products below `node` now run after those of its next sibling, and no others have moved.
pub spec fn has_passed(after: Recipe, before: Recipe, node: Place) -> Bool {
  if node.branch >= before.branches.size { return false }
  next = before.next_sibling(node) else return false
  (all, end) = (products_of(before.branches), before.end_of(next))
  products_of(after.branches)
    == all[..node.branch] + all[next.branch..end] + all[node.branch..next.branch] + all[end..]
}

// The same, from the side of the sibling that was passed, which was at `from` and is now at `to`.
pub spec fn was_passed(after: Recipe, to: Place, before: Recipe, from: Place) -> Bool {
  to.branch < before.branches.size
    and before.next_sibling(to) == from
    and has_passed(after, before, to)
}

// Runs a node, and all that's below it, after its next sibling. Returns its new place.
pub fn Recipe.run_later(edit self, place: Place) -> Place {
  require @has_node(place)

  claim keeps_products(self, old self)
  claim succeeds == ((old self).next_sibling(place) is not none)
  claim if succeeds { has_passed(self, old self, place) }

  next = @next_sibling(place) else fail Refusal.runs_last
  end = @end_of(next)
  @exchange(place.branch, next.branch, end, place.depth - 1)
  Place { ..place, branch: place.branch + end - next.branch }
}

// Runs a node, and all that's below it, before its previous sibling. Returns its new place.
pub fn Recipe.run_earlier(edit self, place: Place) -> Place {
  require @has_node(place)

  claim keeps_products(self, old self)
  claim succeeds == ((old self).previous_sibling(place) is not none)
  claim if succeeds { was_passed(self, result, old self, place) }

  previous = @previous_sibling(place) else fail Refusal.runs_first
  _ = @run_later(previous)
  previous
}
