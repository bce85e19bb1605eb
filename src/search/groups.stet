// Moves several products at once. One product never gains by leaving a step that the others go on
// paying for, and seldom by starting one for them to share.
part of local

// A product, and an order of its steps.
data Member { branch: Size, order: List<Size> }

// The peak that a move may reach. Once that's over the limit, there's no gain in staying under it.
fn Problem.peak_allowed(self, tree: Tree) -> Int { max(@ceiling, tree.cost().peak) }

// Takes the products out, and puts each back in its best spot.
fn Problem.disband(self, edit tree: Tree, group: [Size], edit effort: Effort) {
  var trial = @without(tree, group, edit effort)
  for branch in group {
    spot = best_spot(trial, @jobs[branch], @candidates[branch], @peak_allowed(tree), edit effort)
    trial.add(@jobs[branch].chain(spot.order), spot.joins)
  }

  @keep_better(edit tree, trial)
}

// The same, but each member keeps its order, unless that would take the peak above what's allowed.
fn Problem.regrouped(
  self,
  tree: Tree,
  members: [Member],
  allowed: Int,
  edit effort: Effort,
) -> Tree {
  var trial = @without(tree, members.map(member => member.branch), edit effort)
  for member in members {
    job = @jobs[member.branch]
    var spot = best_spot(trial, job.fixed_in(member.order), [member.order], allowed, edit effort)
    if spot.cost.peak > allowed {
      spot = best_spot(trial, job, @candidates[job.branch], allowed, edit effort)
    }

    trial.add(job.chain(spot.order), spot.joins)
  }

  trial
}

// For each step that several of the members could take after their first `depth`, those members,
// with that step brought forward. The most popular comes first.
fn Problem.takers(self, members: [Member], depth: Size, edit effort: Effort) -> List<List<Member>> {
  var by_step = Map<Step, List<Member>>()
  for member in members {
    (job, begun) = (@jobs[member.branch], member.order[..depth])
    for next in job.ready_after(begun) {
      effort.spend(prices.hoisted_step)
      taker = Member { ..member, order: completed(begun + [next], member.order) }
      by_step.get_or_insert(job.steps[next], []).push(taker)
    }
  }

  by_step.values().filter(takers => takers.size > 1).sorted_by(takers => -takers.size)
}

// Has the members share their step at this depth. That may only pay once they share more, so it
// goes on with the step that most of them could take next.
fn Problem.gather(
  self,
  edit tree: Tree,
  take members: List<Member>,
  depth: Size,
  edit effort: Effort,
) {
  var trial = copy tree, shared = depth + 1
  loop {
    trial = @regrouped(trial, members, @peak_allowed(tree), edit effort)
    @keep_better(edit tree, trial)
    members = @takers(members, shared, edit effort).first() else return
    shared += 1
  }
}

// Tries both moves on each group that shares its first `depth` steps.
fn Problem.move_groups(self, edit tree: Tree, depth: Size, edit effort: Effort) {
  deeper = Set.of(tree.groups_at(depth + 1))
  for group in tree.groups_at(depth) {
    if not deeper.has(group) { @disband(edit tree, group, edit effort) }

    members = group.map(branch => Member { branch, order: tree.order_of(branch) })
    for takers in @takers(members, depth, edit effort) {
      is_gathered = deeper.has(takers.map(member => member.branch))
      if not is_gathered { @gather(edit tree, takers, depth, edit effort) }
    }
  }
}
