// Where a product could join a tree, and what that would cost. Nothing here changes the tree.
part of tree

// A node that a product can get to. `begun` has its steps on the way there, and `joins` is as for
// `Tree.add`.
pub data Entry { begun: List<Size>, joins: List<Size> }

pub fn Tree.entries(self, job: Job, edit effort: Effort) -> List<Entry> {
  var found = List<Entry>()
  @source.list_entries(job, Entry { begun: [], joins: [] }, edit found, edit effort)
  found
}

fn Node.list_entries(self, job: Job, take here: Entry, edit found: List<Entry>, edit effort: Effort)
    fails Spent {
  for next in job.ready_after(here.begun) {
    effort.spend(@links.size / prices.links_per_unit)
    for at, link in @links {
      if link.step != job.steps[next] { continue }
      below = Entry { begun: here.begun + [next], joins: here.joins + [at] }
      link.node.list_entries(job, below, edit found, edit effort)
    }
  }

  effort.spend(prices.entry)
  found.push(here)
}

// What the tree would cost after `add`.
pub fn Tree.cost_with(self, chain: Chain, joins: [Size], edit effort: Effort) -> Cost {
  effort.spend(prices.costed_product + prices.costed_step * chain.steps.size)
  @source.load_with(@source.image, chain, joins, 0, edit effort).cost(@source.image)
}

fn Node.load_with(
  self,
  image: Image,
  chain: Chain,
  joins: [Size],
  depth: Size,
  edit effort: Effort,
) -> Load fails Spent {
  var load = @load_on(image, edit effort)
  if joins.get(depth) is some(at) {
    link = @links[at]
    output = image.after(link.step, link.node.wanted.hull(chain.needs[depth + 1]))
    grown = link.node.load_with(output, chain, joins, depth + 1, edit effort)
    load.grow(link.share_on(image, edit effort), grown.behind(link.step, image, output))
  } else {
    load.add(share_alone(chain, depth, image))
  }

  load
}

// The load if the node's image were this one, as when a crop above it has to keep more.
fn Node.load_on(self, image: Image, edit effort: Effort) -> Load fails Spent {
  if image == @image { return @load }

  effort.spend(prices.recosted_branch * (@links.size + @ends.size))
  var load = Load {}
  for end in @ends { load.add(Share { cost: end.delivery() }) }
  for link in @links { load.add(link.share_on(image, edit effort)) }
  load
}

fn Link.share_on(self, input: Image, edit effort: Effort) -> Share fails Spent {
  output = input.after(@step, @node.wanted)
  @node.load_on(output, edit effort).behind(@step, input, output)
}

// The share of a product that takes the image at this depth, and does the rest for itself.
pub fn share_alone(chain: Chain, depth: Size, input: Image) -> Share {
  step = chain.steps.get(depth) else return Share { cost: chain.delivery() }
  output = input.after(step, chain.needs[depth + 1])
  var load = Load {}
  load.add(share_alone(chain, depth + 1, output))
  load.behind(step, input, output)
}
