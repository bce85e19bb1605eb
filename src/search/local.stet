// Finds a good arrangement of any number of products, by making one improvement after another.
part groups, plain, trunk

import ../area { Area, widen }
import ../recipe { Recipe, Route }
import ../step { Kind, Step }
import ./cost { Cost, Image, ceiling_of }
import ./effort { Effort, Spent }
import ./job { Job, jobs_of, routes_as_written }
import ./orders { candidate_orders, completed, nearest_allowed, polished }
import ./prices
import ./tree { Tree, cost_alone }

// What stays the same during a search. `candidates` has the orders that are tried for each job.
data Problem { scene: Image, ceiling: Int, jobs: List<Job>, candidates: List<List<List<Size>>> }

fn Problem.of(recipe: Recipe) -> Problem {
  (scene, jobs) = (Image.of_scene(recipe), jobs_of(recipe))
  candidates = jobs.map(job => candidate_orders(job, scene))
  Problem { scene, ceiling: ceiling_of(recipe), jobs, candidates }
}

// A join point for a product, with an order for all of its steps, and the tree's cost with it
// there.
data Placement { order: List<Size>, joins: List<Size>, cost: Cost }

// The product shares some steps, and does the rest for itself in one of the candidate orders.
fn best_placement(
  tree: Tree,
  job: Job,
  candidates: [List<Size>],
  ceiling: Int,
  edit effort: Effort,
) -> Placement {
  var best: Placement? = none
  for point in tree.join_points(job, edit effort) {
    var tried = List<List<Size>>()
    for candidate in candidates { tried.push_unique(completed(point.begun, candidate)) }
    for order in tried {
      cost = tree.cost_with(job.chain(order), point.joins, edit effort)
      if best is some(known) and known.cost.rank(ceiling) <= cost.rank(ceiling) { continue }
      best = Placement { order, joins: point.joins, cost }
    }
  }

  best else panic("any product can start from the source")
}

fn Problem.keep_better(self, edit tree: Tree, trial: Tree) {
  if trial.cost().rank(@ceiling) < tree.cost().rank(@ceiling) { tree = copy trial }
}

// This also pays for putting the products back.
fn Problem.without(self, tree: Tree, group: [Size], edit effort: Effort) -> Tree {
  effort.spend(prices.copied_product * @jobs.size + prices.moved_product * group.size)
  var rest = copy tree
  rest.remove(group)
  rest
}

// Moves one product to its best placement, and polishes the steps that it has to itself there.
fn Problem.move_one(self, edit tree: Tree, job: Job, edit effort: Effort) {
  var trial = @without(tree, [job.branch], edit effort)
  candidates = @candidates[job.branch] + [tree.order_of(job.branch)]
  placement = best_placement(trial, job, candidates, @ceiling, edit effort)
  order = polished(
    job,
    placement.order,
    placement.joins.size,
    tried => trial.cost_with(job.chain(tried), placement.joins, edit effort).rank(@ceiling),
  )
  trial.add(job.chain(order), placement.joins)
  @keep_better(edit tree, trial)
}

// If the effort runs out, the tree is still the best so far.
fn Problem.improve(self, edit tree: Tree, edit effort: Effort) {
  longest = @jobs.map(job => job.steps.size).max() else panic("a recipe has a product")
  loop {
    before = tree.cost()
    for job in @jobs { @move_one(edit tree, job, edit effort) }
    for depth in 0..=longest { @move_groups(edit tree, depth, edit effort) }
    if tree.cost() == before { return }
  }
}

// Improves each of the trees, and returns the best. The one that's best to begin with goes first,
// as it may take all the effort.
fn Problem.best_improved(self, take starts: List<Tree>, allowed: Int) -> Tree {
  starts.sort_by(tree => tree.cost().rank(@ceiling))
  var effort = Effort { left: allowed }
  for edit tree in starts {
    @improve(edit tree, edit effort) catch Spent(_) { break }
  }

  starts.min_by(tree => tree.cost().rank(@ceiling)) else panic("there's a tree to start from")
}

// The most effort that each stage may spend. None can borrow from another, so that a plain
// arrangement never crowds out the other two starts.
pub data Budget { finding_low_peak: Int, improving: Int, finding_plain: Int, improving_plain: Int }

// The other stages come on top of `improving`, so the whole is about 1.63 times that. Their shares
// are a matter of judgment: small enough that the whole answers in time, and large enough for the
// tests of how close it comes. A plain arrangement gains most while its one order is being chosen,
// since that moves every product at once, so less goes to improving it afterward.
pub fn Budget.around(improving: Int) -> Budget {
  Budget {
    finding_low_peak: improving / 5,
    improving,
    finding_plain: improving / 3,
    improving_plain: improving / 10,
  }
}

// The best arrangement that it finds from three starts: the recipe as it's written, one with a low
// peak, and a plain one. So it's never worse than the recipe's.
pub fn good_routes(recipe: Recipe, budget: Budget) -> List<Route> {
  problem = Problem.of(recipe)
  written = Tree.of(problem.scene, problem.jobs, routes_as_written(recipe))
  low_peak = problem.low_peak_tree(budget.finding_low_peak)
  plain = problem.plain_tree(budget.finding_plain)

  var best = problem.best_improved([written, low_peak], budget.improving)
  problem.keep_better(edit best, problem.best_improved([plain], budget.improving_plain))
  best.routes()
}
