// Finds an arrangement with a low peak, for the other moves to start from. They can't get there by
// themselves when many products hold the same peak, since it only falls once they've all moved.
//
// Sharing can only lower the peak along the branch that runs last, which is the trunk. So each
// product follows the trunk just until it can do the rest for itself.
part of local

// A product that's still on the trunk, where it has shared the steps in `begun`. `exit` is its best
// route so far for leaving, whose `shared` is the depth at which it leaves. `cost` is what it costs
// from there, with the trunk's image held.
data Follower { begun: List<Size>, exit: Route, cost: Cost }

// A step that the first `count` followers could share next. The peak can't then be under `floor`.
data Extension { step: Step, count: Size, output: Image, floor: Int }

// The best trunk so far: its peak, and each product's exit.
data Trunk { peak: Int, routes: List<Route> }

// A follower that leaves the trunk at this image, in the best of its candidate orders.
fn Problem.leaving_at(
  self,
  image: Image,
  job: Job,
  take begun: List<Size>,
  floor: Int,
) -> Follower {
  exits = @candidates[job.branch].map(candidate => {
    chain = job.chain(completed(begun, candidate))
    cost = cost_alone(chain, begun.size, image.widened(chain.needs[begun.size])).cost
    (chain.route(begun.size), Cost { ..cost, peak: image.size() + cost.peak })
  })

  (exit, cost) = exits.min_by(((_, each_cost)) => each_cost.rank(floor))
    else panic("a job has a candidate order")
  Follower { begun, exit, cost }
}

// The steps that the follower has begun once it takes this one, or none if it can't.
fn Problem.begun_with(self, follower: Follower, step: Step) -> List<Size>? {
  job = @jobs[follower.exit.branch]
  follower.begun + [try job.ready_after(follower.begun).first_where(at => job.steps[at] == step)]
}

// The followers are in the order of their peaks, from the highest. Those that don't take the step
// have to leave, but a crop keeps more for each one that does.
fn Problem.extension(
  self,
  image: Image,
  followers: [Follower],
  step: Step,
  floor: Int,
  edit effort: Effort,
) -> Extension {
  var best: Extension? = none, input = image, wanted: Area? = none
  for at, follower in followers {
    effort.spend(prices.tried_on_trunk)
    begun = @begun_with(follower, step) else break
    chain = @jobs[follower.exit.branch].chain(completed(begun, follower.exit.order))
    input = input.widened(chain.needs[begun.size - 1])
    kept = widen(edit wanted, chain.needs[begun.size])

    output = input.after(step, kept)
    left_behind = followers.get(at + 1)?.cost.peak else 0
    lowest = max(floor, max(left_behind, input.size() + output.size()))
    if best is some(known) and known.floor <= lowest { continue }
    best = Extension { step, count: at + 1, output, floor: lowest }
  }

  best else panic("the first follower can take the step")
}

// Tries each way to go on from the trunk's last image that might beat the best so far. `gone` has
// the routes of the products that have left.
fn Problem.extend(
  self,
  image: Image,
  take followers: List<Follower>,
  gone: [Route],
  floor: Int,
  edit best: Trunk,
  edit effort: Effort,
) fails Spent {
  followers.sort_by(follower => -follower.cost.peak)
  peak = max(floor, followers[0].cost.peak)
  if peak < best.peak {
    best = Trunk { peak, routes: gone + followers.map(follower => follower.exit) }
  }

  if best.peak <= floor { return }

  job = @jobs[followers[0].exit.branch]
  extensions = job.ready_after(followers[0].begun)
    .map(at => @extension(image, followers, job.steps[at], floor, edit effort))
  for next in extensions.sorted_by(each_one => (each_one.floor, each_one.output.size())) {
    if next.floor >= best.peak { return }
    effort.spend(prices.moved_on_trunk * next.count + prices.copied_route * @jobs.size)
    staying = followers[..next.count].map(follower => {
      begun = @begun_with(follower, next.step) else panic("it took the step")
      here = @leaving_at(next.output, @jobs[follower.exit.branch], begun, next.floor)
      if here.cost.rank(next.floor) < follower.cost.rank(next.floor) {
        here
      } else {
        Follower { ..follower, begun: here.begun }
      }
    })

    leaving = followers[next.count..].map(follower => follower.exit)
    @extend(next.output, staying, gone + leaving, next.floor, edit best, edit effort)
  }
}

// It stops at the first trunk that fits. With no limit, that's one that shares nothing.
fn Problem.low_peak_tree(self, allowed: Int) -> Tree {
  followers = @jobs.map(job => @leaving_at(@scene, job, [], @ceiling))
  var best = Trunk { peak: Int.max_value(), routes: followers.map(follower => follower.exit) }
  var effort = Effort { left: allowed }
  @extend(@scene, followers, [], @ceiling, edit best, edit effort) catch Spent(_) {}

  // The product that goes furthest lays the trunk, and the others share their parts of it.
  var routes = best.routes.sorted_by(route => -route.shared)
  routes[0].shared = 0
  Tree.of(@scene, @jobs, routes)
}
