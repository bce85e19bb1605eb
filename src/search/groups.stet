// Moves several products at once. One product never gains by leaving a step that the others go on
// paying for, and seldom by starting one for them to share.
part of local

// A product that moves with its group, and the order that it should take. Where it joins the tree
// is only settled when it's put back.
data GroupMember { branch: Size, order: List<Size> }

// The peak that a move may reach. Once that's over the limit, there's no gain in staying under it.
fn Problem.peak_allowed(self, tree: Tree) -> Int { max(@ceiling, tree.cost().peak) }

// Takes the products out, and puts each back in its best placement.
fn Problem.disband(self, edit tree: Tree, group: [Size], edit effort: Effort) {
  var trial = @without(tree, group, edit effort)
  for branch in group {
    placement =
      best_placement(trial, @jobs[branch], @candidates[branch], @peak_allowed(tree), edit effort)
    trial.add(@jobs[branch].chain(placement.order), placement.joins)
  }

  @keep_better(edit tree, trial)
}

// The same, but each member keeps its order, unless that would take the peak above what's allowed.
fn Problem.regrouped(
  self,
  tree: Tree,
  members: [GroupMember],
  allowed: Int,
  edit effort: Effort,
) -> Tree {
  var trial = @without(tree, members.map(member => member.branch), edit effort)
  for member in members {
    job = @jobs[member.branch]
    var placement =
      best_placement(trial, job.fixed_in(member.order), [member.order], allowed, edit effort)
    if placement.cost.peak > allowed {
      placement = best_placement(trial, job, @candidates[job.branch], allowed, edit effort)
    }

    trial.add(job.chain(placement.order), placement.joins)
  }

  trial
}

// For each step that several of the members could take after their first `depth`, those members,
// with that step brought forward. The most popular comes first.
fn Problem.takers(
  self,
  members: [GroupMember],
  depth: Size,
  edit effort: Effort,
) -> List<List<GroupMember>> {
  var by_step = Map<Step, List<GroupMember>>()
  for member in members {
    (job, begun) = (@jobs[member.branch], member.order[..depth])
    for next in job.ready_after(begun) {
      effort.spend(prices.hoisted_step)
      taker = GroupMember { ..member, order: completed(begun + [next], member.order) }
      by_step.get_or_insert(job.steps[next], []).push(taker)
    }
  }

  by_step.values().filter(takers => takers.size > 1).sorted_by(takers => -takers.size)
}

// Has the members share their step at this depth. That may only pay once they share more, so it
// goes on with the step that most of them could take next.
fn Problem.gather(
  self,
  edit tree: Tree,
  take members: List<GroupMember>,
  depth: Size,
  edit effort: Effort,
) {
  var trial = copy tree, shared = depth + 1
  loop {
    trial = @regrouped(trial, members, @peak_allowed(tree), edit effort)
    @keep_better(edit tree, trial)
    members = @takers(members, shared, edit effort).first() else return
    shared += 1
  }
}

// Tries both moves on each group that shares its first `depth` steps.
fn Problem.move_groups(self, edit tree: Tree, depth: Size, edit effort: Effort) {
  deeper = Set.of(tree.groups_at(depth + 1))
  for group in tree.groups_at(depth) {
    if not deeper.has(group) { @disband(edit tree, group, edit effort) }

    members = group.map(branch => GroupMember { branch, order: tree.order_of(branch) })
    for takers in @takers(members, depth, edit effort) {
      is_gathered = deeper.has(takers.map(member => member.branch))
      if not is_gathered { @gather(edit tree, takers, depth, edit effort) }
    }
  }
}
