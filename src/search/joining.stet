// Where a product could join a tree, and what that would cost. Nothing here changes the tree.
part of tree

// A node that a product can get to by sharing steps. `begun` has the positions of those steps in
// the product, and `joins` has the link that it takes at each node, as for `Tree.add`.
pub data JoinPoint { begun: List<Size>, joins: List<Size> }

pub fn Tree.join_points(self, job: Job, edit effort: Effort) -> List<JoinPoint> {
  var found = List<JoinPoint>()
  @source.list_join_points(job, JoinPoint { begun: [], joins: [] }, edit found, edit effort)
  found
}

fn Node.list_join_points(
  self,
  job: Job,
  take here: JoinPoint,
  edit found: List<JoinPoint>,
  edit effort: Effort,
) fails Spent {
  for next in job.ready_after(here.begun) {
    effort.spend(@links.size / prices.links_per_unit)
    for at, link in @links {
      if link.step != job.steps[next] { continue }
      below = JoinPoint { begun: here.begun + [next], joins: here.joins + [at] }
      link.node.list_join_points(job, below, edit found, edit effort)
    }
  }

  effort.spend(prices.join_point)
  found.push(here)
}

// What the tree would cost after `add`.
pub fn Tree.cost_with(self, chain: Chain, joins: [Size], edit effort: Effort) -> Cost {
  effort.spend(prices.costed_product + prices.costed_step * chain.steps.size)
  @source.load_with(@source.image, chain, joins, 0, edit effort).cost(@source.image)
}

fn Node.load_with(
  self,
  image: Image,
  chain: Chain,
  joins: [Size],
  depth: Size,
  edit effort: Effort,
) -> Load fails Spent {
  var load = @load_on(image, edit effort)
  if joins.get(depth) is some(at) {
    link = @links[at]
    output = image.after(link.step, link.node.wanted.hull(chain.needs[depth + 1]))
    grown = link.node.load_with(output, chain, joins, depth + 1, edit effort)
    load.grow(link.branch_cost_on(image, edit effort), grown.behind(link.step, image, output))
  } else {
    load.add(cost_alone(chain, depth, image))
  }

  load
}

// The load if the node's image were this one, as when a crop above it has to keep more.
fn Node.load_on(self, image: Image, edit effort: Effort) -> Load fails Spent {
  if image == @image { return @load }

  effort.spend(prices.recosted_branch * (@links.size + @ends.size))
  var load = Load {}
  for end in @ends { load.add(BranchCost { cost: end.delivery() }) }
  for link in @links { load.add(link.branch_cost_on(image, edit effort)) }
  load
}

fn Link.branch_cost_on(self, input: Image, edit effort: Effort) -> BranchCost fails Spent {
  output = input.after(@step, @node.wanted)
  @node.load_on(output, edit effort).behind(@step, input, output)
}

// The branch of a product that takes the image at this depth, and does the rest for itself.
pub fn cost_alone(chain: Chain, depth: Size, input: Image) -> BranchCost {
  step = chain.steps.get(depth) else return BranchCost { cost: chain.delivery() }
  output = input.after(step, chain.needs[depth + 1])
  var load = Load {}
  load.add(cost_alone(chain, depth + 1, output))
  load.behind(step, input, output)
}
