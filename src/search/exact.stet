// Finds the very best arrangement of a few products.
//
// It goes down every sequence of steps that any product could begin with. For the image at each
// one, it works out the best ways to make each group of products from it, and builds on those.
import ../area { Area }
import ../recipe { Recipe, Route }
import ./cost { Cost, Image, ceiling_of }
import ./effort { Effort, Spent }
import ./job { Bits, Chain, Job, bit, jobs_of }
import ./prices
import ./tree { Tree }

// The most products that this search takes on. With more, it would take too long just to split
// each group of them in every way.
const max_group_size = 14

// A Route that gives its product and its order as a position in the search's list of chains. The
// search copies these too often for each to have a list of its own.
data CompactRoute { chain: Size, shared: Size }

// One way to make a group of products from an image, with them in the order that they run.
data Choice { cost: Cost, routes: List<CompactRoute> }

// The choices for each group. A higher peak may not matter in the end, so a choice is kept unless
// another is as good in both respects.
type Choices { by_group: Map<Bits, List<Choice>> = Map() }

fn is_as_good(a: Cost, b: Cost) -> Bool {
  a.peak <= b.peak and (a.work, a.reordered) <= (b.work, b.reordered)
}

fn offer(edit kept: List<Choice>, cost: Cost, routes: fn() -> List<CompactRoute>) {
  if kept.any(choice => is_as_good(choice.cost, cost)) { return }
  kept.retain(choice => not is_as_good(cost, choice.cost))
  kept.push(Choice { cost, routes: routes() })
}

fn Choices.offer(edit self, group: Bits, cost: Cost, routes: [CompactRoute]) {
  edit kept = @by_group.get_or_insert(group, [])
  offer(edit kept, cost, () => copy routes)
}

// Adds every chain that begins with `order`.
fn list_chains(job: Job, order: [Size], edit chains: List<Chain>, edit effort: Effort) fails Spent {
  effort.spend(prices.listed_order)
  if order.size == job.steps.size { chains.push(job.chain(order)) }
  for at in job.ready_after(order) { list_chains(job, order + [at], edit chains, edit effort) }
}

// What a crop keeps depends on which products share it, and on the orders of their later steps. So
// each area that they could need between them is tried. One that turns out to be too large only
// costs more than the right one, and is never chosen.
fn areas_to_keep(chains: [Chain], taking: [Size], depth: Size, edit effort: Effort) -> List<Area> {
  var areas = Set<Area>()
  for own in taking.chunks_by(at => chains[at].branch) {
    others = areas.keys()
    for need in Set.of(own.map(at => chains[at].needs[depth])) {
      effort.spend(prices.widened_area * others.size)
      areas.add(need)
      for area in others { areas.add(area.hull(need)) }
    }
  }

  areas.keys()
}

// The choices for making products from an image. `present` has the chains that lead to it, in
// `depth` steps. The peaks count that image, and none above it.
fn choices_from(
  image: Image,
  depth: Size,
  chains: [Chain],
  present: [Size],
  edit effort: Effort,
) -> Choices fails Spent {
  effort.spend(prices.visited_image + prices.chain_at_image * present.size)

  // These have one branch each. The image is held all through one that runs early.
  var early = Choices {}, last = Choices {}
  for next, taking in present.group_by(at => chains[at].steps.get(depth)) {
    step = next else {
      for at in taking {
        (cost, routes) = (
          Cost { ..chains[at].delivery(), peak: image.size() },
          [CompactRoute { chain: at, shared: 0 }],
        )
        early.offer(bit(chains[at].branch), cost, routes)
        last.offer(bit(chains[at].branch), cost, routes)
      }

      continue
    }

    wanted: List<Area> = if step is :crop(_) {
      areas_to_keep(chains, taking, depth + 1, edit effort)
    } else {
      [image.area]
    }

    for area in wanted {
      output = image.after(step, area)
      effort.spend(prices.tested_chain * taking.size)
      served = taking.filter(at => output.area.covers(chains[at].needs[depth + 1]))
      for group, choices in choices_from(output, depth + 1, chains, served, edit effort).by_group {
        effort.spend(prices.extended_choice * choices.size)
        for choice in choices {
          cost = Cost { ..choice.cost, work: choice.cost.work + image.work_to_make(step, output) }
          early.offer(group, Cost { ..cost, peak: image.size() + cost.peak }, choice.routes)
          last.offer(
            group,
            Cost { ..cost, peak: max(image.size() + output.size(), cost.peak) },
            choice.routes,
          )
        }
      }
    }
  }

  combine(early, last, depth, edit effort)
}

// Puts any number of early branches before a last one.
fn combine(early: Choices, take last: Choices, depth: Size, edit effort: Effort) -> Choices {
  var everyone: Bits = 0
  for group, _ in early.by_group { everyone |= group }

  // Subsets are counted upward, so those of a group are complete before it is.
  var group = next_subset(0, everyone)
  while group != 0 {
    var kept = last.by_group.swap_remove(group) else List<Choice>()
    var first = next_subset(0, group)
    while first != group {
      effort.spend(prices.split_group)
      if early.by_group.get(first) is some(heads)
          and last.by_group.get(group - first) is some(tails) {
        per_pair = prices.paired_choices + prices.compared_choice * kept.size
        effort.spend(heads.size * tails.size * per_pair)
        for head in heads {
          for tail in tails {
            offer(
              edit kept,
              side_by_side(head.cost, tail.cost),
              () => joined(head.routes, tail.routes, depth),
            )
          }
        }
      }

      first = next_subset(first, group)
    }

    last.by_group[group] = kept
    group = next_subset(group, everyone)
  }

  last
}

// After the whole set, this gives the empty one again.
fn next_subset(subset: Bits, whole: Bits) -> Bits { (subset - whole) & whole }

fn side_by_side(a: Cost, b: Cost) -> Cost {
  Cost { work: a.work + b.work, peak: max(a.peak, b.peak), reordered: a.reordered + b.reordered }
}

fn joined(head: [CompactRoute], tail: [CompactRoute], depth: Size) -> List<CompactRoute> {
  var routes = head + tail
  routes[head.size].shared = depth
  routes
}

// The best of all the arrangements that can be reached, and of those one that reorders the fewest
// products. Returns none if finding it would take more than that effort.
pub fn best_routes(recipe: Recipe, allowed: Int) -> List<Route>? {
  if recipe.branches.size > max_group_size { return none }

  (scene, jobs) = (Image.of_scene(recipe), jobs_of(recipe))
  var chains = List<Chain>(), effort = Effort { left: allowed }
  for job in jobs {
    list_chains(job, [], edit chains, edit effort) catch Spent(_) { return none }
  }

  all = List.filled_by(chains.size, at => Size(at))
  choices = choices_from(scene, 0, chains, all, edit effort) catch Spent(_) { return none }

  whole = choices.by_group[bit(recipe.branches.size) - 1]
  best = whole.min_by(choice => choice.cost.rank(ceiling_of(recipe)))
    else panic("the recipe itself is a choice")

  // A tree has the same peak, and moves no more branches than that takes.
  Tree.of(scene, jobs, best.routes.map(route => chains[route.chain].route(route.shared))).routes()
}
