// What each piece of a search's work takes, in units of effort.
//
// A unit is about 10 ns of a built program. Each price is a rough estimate of how long that work
// takes, so that a given effort lasts about as long whatever it's spent on. A price decides where a
// search stops, so changing one changes the proposals for large recipes.

// In the exact search:

// Listing one order of a product's steps, or the beginning of one. That's quick, and is priced high
// because the list takes memory.
pub const listed_order = 1000

// Widening one of the areas that a crop might keep.
pub const widened_area = 5

// Visiting an image, and then sorting each chain that leads to it by its next step.
pub const visited_image = 50
pub const chain_at_image = 5

// Testing whether an image has all that one chain needs.
pub const tested_chain = 1

// Putting a step in front of one choice.
pub const extended_choice = 20

// Splitting a group of products in two, pairing a choice for each half, and comparing that pair
// with one choice that's been kept.
pub const split_group = 2
pub const paired_choices = 2
pub const compared_choice = 1

// In a tree:

// Finding one node that a product could join. Looking among a node's links takes under a unit each.
pub const join_point = 20
pub const links_per_unit = 4

// Costing a product at one such node, and then each of its steps.
pub const costed_product = 15
pub const costed_step = 5

// Costing one branch again, because a crop above it would keep more.
pub const recosted_branch = 5

// In the local search:

// Copying a tree to try a move, for each of its products.
pub const copied_product = 3

// Taking one product out of that copy, and putting it back at every depth.
pub const moved_product = 300

// Working out a product's order with one of its steps brought forward.
pub const hoisted_step = 30

// Building the tree of a plain arrangement, for each product and for each step that it ends up
// with.
pub const lined_up_product = 100
pub const lined_up_step = 30

// Trying one product on the trunk's next step, which works out the areas of one order.
pub const tried_on_trunk = 100

// Moving one product along the trunk, which does the same for each of up to four candidate orders.
pub const moved_on_trunk = 400

// Copying a product's route, as is done for all of them at each step of the trunk.
pub const copied_route = 10
