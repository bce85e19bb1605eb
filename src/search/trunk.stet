// Finds an arrangement with a low peak, for the other moves to start from. They can't get there by
// themselves when many products hold the same peak, since it only falls once they've all moved.
//
// Sharing can only lower the peak along the branch that runs last, which is the trunk. So each
// product follows the trunk just until it can do the rest for itself.
part of local

// Where a product leaves the trunk, and what it costs from there, with the trunk's image held.
data Exit { route: Route, cost: Cost }

// A product that's still on the trunk, and its best exit so far.
data Rider { begun: List<Size>, exit: Exit }

// A step that the first `count` riders could share next. The peak can't then be under `floor`.
data Extension { step: Step, count: Size, output: Image, floor: Int }

data Trunk { peak: Int, routes: List<Route> }

fn Problem.exit_at(self, image: Image, job: Job, begun: [Size], floor: Int) -> Exit {
  exits = @candidates[job.branch].map(candidate => {
    chain = job.chain(completed(begun, candidate))
    cost = share_alone(chain, begun.size, image.widened(chain.needs[begun.size])).cost
    Exit { route: chain.route(begun.size), cost: Cost { ..cost, peak: image.size() + cost.peak } }
  })

  exits.min_by(exit => exit.cost.rank(floor)) else panic("a job has a candidate order")
}

// The steps that the rider has begun once it takes this one, or none if it can't.
fn Problem.begun_with(self, rider: Rider, step: Step) -> List<Size>? {
  job = @jobs[rider.exit.route.branch]
  rider.begun + [try job.ready_after(rider.begun).first_where(at => job.steps[at] == step)]
}

// The riders are in the order of their peaks, from the highest. Those that don't take the step have
// to leave, but a crop keeps more for each one that does.
fn Problem.extension(
  self,
  image: Image,
  riders: [Rider],
  step: Step,
  floor: Int,
  edit effort: Effort,
) -> Extension {
  var best: Extension? = none, input = image, wanted: Area? = none
  for at, rider in riders {
    effort.spend(prices.tried_on_trunk)
    begun = @begun_with(rider, step) else break
    chain = @jobs[rider.exit.route.branch].chain(completed(begun, rider.exit.route.order))
    input = input.widened(chain.needs[begun.size - 1])
    kept = widen(edit wanted, chain.needs[begun.size])

    output = input.after(step, kept)
    left_behind = riders.get(at + 1)?.exit.cost.peak else 0
    lowest = max(floor, max(left_behind, input.size() + output.size()))
    if best is some(known) and known.floor <= lowest { continue }
    best = Extension { step, count: at + 1, output, floor: lowest }
  }

  best else panic("the first rider can take the step")
}

// Tries each way to go on from the trunk's last image that might beat the best so far. `gone` has
// the routes of the products that have left.
fn Problem.extend(
  self,
  image: Image,
  take riders: List<Rider>,
  gone: [Route],
  floor: Int,
  edit best: Trunk,
  edit effort: Effort,
) fails Spent {
  riders.sort_by(rider => -rider.exit.cost.peak)
  peak = max(floor, riders[0].exit.cost.peak)
  if peak < best.peak {
    best = Trunk { peak, routes: gone + riders.map(rider => rider.exit.route) }
  }

  if best.peak <= floor { return }

  job = @jobs[riders[0].exit.route.branch]
  extensions = job.ready_after(riders[0].begun)
    .map(at => @extension(image, riders, job.steps[at], floor, edit effort))
  for next in extensions.sorted_by(each_one => (each_one.floor, each_one.output.size())) {
    if next.floor >= best.peak { return }
    effort.spend(prices.moved_on_trunk * next.count + prices.copied_route * @jobs.size)
    staying = riders[..next.count].map(rider => {
      begun = @begun_with(rider, next.step) else panic("it took the step")
      exit = @exit_at(next.output, @jobs[rider.exit.route.branch], begun, next.floor)
      Rider {
        begun,
        exit: if exit.cost.rank(next.floor) < rider.exit.cost.rank(next.floor) {
          exit
        } else {
          rider.exit
        },
      }
    })

    leaving = riders[next.count..].map(rider => rider.exit.route)
    @extend(next.output, staying, gone + leaving, next.floor, edit best, edit effort)
  }
}

// It stops at the first trunk that fits. With no limit, that's one that shares nothing.
fn Problem.low_peak_tree(self, allowed: Int) -> Tree {
  riders = @jobs.map(job => Rider { begun: [], exit: @exit_at(@scene, job, [], @ceiling) })
  var best = Trunk { peak: Int.max_value(), routes: riders.map(rider => rider.exit.route) }
  var effort = Effort { left: allowed }
  @extend(@scene, riders, [], @ceiling, edit best, edit effort) catch Spent(_) {}

  // The product that goes furthest lays the trunk, and the others share their parts of it.
  var routes = best.routes.sorted_by(route => -route.shared)
  routes[0].shared = 0
  Tree.of(@scene, @jobs, routes)
}
