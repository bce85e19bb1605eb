// An arrangement that keeps its costs up to date as products come and go.
//
// Its branches have no order. Only which one runs last affects the peak, and that's always best the
// one with the highest peak of its own, since the image above it can then be dropped.
part joining

import bitset { BitSet }
import ../area { Area, widen }
import ../reach
import ../recipe { Route }
import ../step { Step }
import ./cost { Cost, Image }
import ./effort { Effort, Spent }
import ./job { Chain, Job }
import ./prices

// What one branch adds to the node that it starts from. `size` is that of its first image, and the
// peak counts no image above that.
pub data BranchCost { cost: Cost, size: Int = 0 }

// The sum of a node's branches, with their largest first image and their two highest peaks.
data Load {
  work: i128 = 0,
  reordered: Int = 0,
  largest: Int = 0,
  highest: Int = 0,
  second: Int = 0,
}

fn Load.add(edit self, branch: BranchCost) {
  @work += branch.cost.work
  @reordered += branch.cost.reordered
  @largest = max(@largest, branch.size)
  @second = max(@second, min(@highest, branch.cost.peak))
  @highest = max(@highest, branch.cost.peak)
}

// One of the branches has gained a product, which never lowers its peak or its size.
fn Load.grow(edit self, was: BranchCost, now: BranchCost) {
  @work -= was.cost.work
  @reordered -= was.cost.reordered
  if was.cost.peak == @highest { @highest = @second }
  @add(now)
}

// The image is held with the first image of each branch, and all through those that aren't last.
fn Load.cost(self, image: Image) -> Cost {
  Cost {
    work: @work,
    peak: max(image.size() + max(@largest, @second), @highest),
    reordered: @reordered,
  }
}

// The cost of a branch that begins with a step, whose output has this load.
fn Load.behind(self, step: Step, input: Image, output: Image) -> BranchCost {
  cost = @cost(output)
  BranchCost {
    cost: Cost { ..cost, work: cost.work + input.work_to_make(step, output) },
    size: output.size(),
  }
}

// A step, and the node that it makes. A copy of a tree shares its nodes until they change, so a
// move is cheap to try.
data Link { step: Step, node: Frozen<Node> }

// An image and all that's made from it. `members` has every product below it, `wanted` is what they
// need of it, and `ends` has those that have no more steps.
type Node {
  image: Image,
  wanted: Area,
  members: BitSet = BitSet.new(),
  ends: List<Frozen<Chain>> = [],
  links: List<Link> = [],
  load: Load = Load {},
}

fn Link.branch_cost(self, input: Image) -> BranchCost {
  @node.load.behind(@step, input, @node.image)
}

fn Node.add_up(edit self) {
  var load = Load {}
  for end in @ends { load.add(BranchCost { cost: end.delivery() }) }
  for link in @links { load.add(link.branch_cost(@image)) }
  @load = load
}

// Brings a branch up to date with its input, and with what's wanted of it.
fn Link.feed(edit self, input: Image) {
  output = input.after(@step, @node.wanted)
  if output != @node.image { @node.edit_value(node => node.resize(output)) }
}

fn Node.resize(edit self, image: Image) {
  @image = image
  for edit link in @links { link.feed(image) }
  @add_up()
}

// `image` is the node's image with the new product's needs allowed for.
fn Node.add(edit self, image: Image, chain: Frozen<Chain>, joins: [Size], depth: Size) {
  if image != @image { @resize(image) }
  @wanted = if @members.is_empty() { chain.needs[depth] } else { @wanted.hull(chain.needs[depth]) }
  @members.add(chain.branch)

  step = chain.steps.get(depth) else {
    @ends.push(copy chain)
    return @load.add(BranchCost { cost: chain.delivery() })
  }

  need = chain.needs[depth + 1]
  if joins.get(depth) is some(at) {
    edit link = @links[at]
    was = link.branch_cost(image)
    link.node.edit_value(
      node => node.add(image.after(step, node.wanted.hull(need)), chain, joins, depth + 1)
    )
    @load.grow(was, link.branch_cost(image))
  } else {
    output = image.after(step, need)
    var node = Node { image: output, wanted: need }
    node.add(output, chain, joins, depth + 1)
    @load.add(node.load.behind(step, image, output))
    @links.push(Link { step, node: Frozen.of(node) })
  }
}

fn Node.remove(edit self, leaving: BitSet) {
  @members.remove_all(leaving)
  @ends.retain(end => not leaving.has(end.branch))
  @links.retain(link => not leaving.has_all(link.node.members))

  var wanted: Area? = none
  for end in @ends { widen(edit wanted, end.needs[end.steps.size]) }
  for edit link in @links {
    if link.node.members.has_any(leaving) {
      link.node.edit_value(node => node.remove(leaving))
      link.feed(@image)
    }

    widen(edit wanted, reach.must_read(link.step, @image.grid, link.node.wanted))
  }

  // Only the source is ever left with no products.
  if wanted is some(area) { @wanted = area }
  @add_up()
}

pub type Tree { source: Node }

pub fn Tree.new(scene: Image) -> Tree { Tree { source: Node { image: scene, wanted: scene.area } } }

pub fn Tree.of(scene: Image, jobs: [Job], routes: [Route]) -> Tree {
  var tree = Tree.new(scene)
  for route in routes {
    tree.add(jobs[route.branch].chain(route.order), newest_links(tree.source, route.shared))
  }

  tree
}

// The products share every step that they can, in these orders.
pub fn Tree.sharing_all(scene: Image, chains: [Frozen<Chain>]) -> Tree {
  Tree { source: Node.sharing_all(scene, needed_by(chains, 0), chains, 0) }
}

fn Node.sharing_all(image: Image, wanted: Area, chains: [Frozen<Chain>], depth: Size) -> Node {
  var node = Node { image, wanted }
  for chain in chains { node.members.add(chain.branch) }
  for next, taking in chains.group_by(chain => chain.steps.get(depth)) {
    if next is some(step) {
      need = needed_by(taking, depth + 1)
      below = Node.sharing_all(image.after(step, need), need, taking, depth + 1)
      node.links.push(Link { step, node: Frozen.of(below) })
    } else {
      node.ends = taking
    }
  }

  node.add_up()
  node
}

fn needed_by(chains: [Frozen<Chain>], depth: Size) -> Area {
  var wanted: Area? = none
  for chain in chains { widen(edit wanted, chain.needs[depth]) }
  wanted else panic("a node leads to a product")
}

fn newest_links(node: Node, count: Size) -> List<Size> {
  if count == 0 { return [] }
  at = Size(node.links.size - 1)
  [at] + newest_links(node.links[at].node.value, count - 1)
}

// This leaves out the work of reading the scene, which is the same for any arrangement.
pub fn Tree.cost(self) -> Cost { @source.load.cost(@source.image) }

pub fn Tree.step_count(self) -> Int { @source.steps_below() }

fn Node.steps_below(self) -> Int { @links.sum(link => 1 + link.node.steps_below()) }

// Adds a product that shares its first steps. `joins` has the position of the branch that it takes
// at each of them.
pub fn Tree.add(edit self, take chain: Chain, joins: [Size]) {
  @source.add(@source.image, Frozen.of(chain), joins, 0)
}

pub fn Tree.remove(edit self, leaving: [Size]) { @source.remove(BitSet.of(leaving)) }

pub fn Tree.order_of(self, product: Size) -> List<Size> { @source.chain_of(product).order }

// The products of each node at that depth that has several.
pub fn Tree.groups_at(self, depth: Size) -> List<List<Size>> { @source.groups_at(depth) }

fn Node.groups_at(self, depth: Size) -> List<List<Size>> {
  if @members.count() < 2 { return [] }
  if depth == 0 {
    [@members.list()]
  } else {
    @links.flat_map(link => link.node.groups_at(depth - 1))
  }
}

// The branches run in the order of the products' present positions, except where one has to run
// last to keep the peak down.
pub fn Tree.routes(self) -> List<Route> { @source.routes(0, @cost().peak) }

// `room` is what the tree's peak leaves, beside the images that are held above this one.
fn Node.routes(self, depth: Size, room: Int) -> List<Route> {
  room_if_early = room - @image.size()

  // Each branch is known by its first product.
  links = @links.map(
    link => (link.branch_cost(@image).cost.peak > room_if_early, link.node.first_member())
  )
  turns = (links + @ends.map(end => (false, end.branch))).sorted()
  var routes = List<Route>()
  for turn, (_, product) in turns {
    start = routes.size
    if @links.first_where(link => link.node.members.has(product)) is some(link) {
      routes.append(
        link.node.routes(depth + 1, if turn + 1 == turns.size { room } else { room_if_early })
      )
    } else {
      routes.push(@chain_of(product).route(0))
    }

    if turn > 0 { routes[start].shared = depth }
  }

  routes
}

fn Node.first_member(self) -> Size {
  @members.first_from(0) else panic("a step leads to a product")
}

fn Node.chain_of(self, product: Size) -> read Chain {
  if @ends.first_where(end => end.branch == product) is some(end) { return end.value }
  link = @links.first_where(link => link.node.members.has(product)) else panic("it's a member")
  link.node.chain_of(product)
}
