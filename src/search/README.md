# The search

src/proposal.stet asks the exact search for the best arrangement, and falls back on the local search if that gives up. Each returns a list of Routes. Neither is proved, so src/proposal.stet checks what they return.

## The files

| File | What it does |
|-|-|
| exact.stet | Accounts for every arrangement of up to 14 products, which gives "Best possible" |
| local.stet | Improves three starts, a move at a time, which gives "Best found". One start is the recipe as it's written, and one kind of move takes a single product |
| trunk.stet, plain.stet | Parts of local.stet that find the other two starts: one with a low peak, and one with a single order for all the products |
| groups.stet | The part of local.stet that moves several products at once |
| orders.stet | Picks the few orders of a product's steps that the local search tries, which are its candidates |
| tree.stet, joining.stet | The arrangement that the local search changes, and what a product would cost at each of its nodes. Both searches use it to put the branches in their running order |
| job.stet, cost.stet | One product and its orders, and what an arrangement costs. All of the above build on these |
| effort.stet, prices.stet | How a search knows when to stop |

## A product, from open to settled

A product is known by its position in the recipe, in a field named `branch`. An order is a list of its steps' written positions, and `begun` is the beginning of one.

| Type | What's settled | What it's for |
|-|-|-|
| Job | Only which steps may pass which | The input of both searches |
| Chain | An order, with the areas that it needs | Working out costs |
| GroupMember | An order, without its areas | Saying what a group of products should try |
| JoinPoint | The steps that it would share in one tree | Listing where it could go |
| Placement | A join point and a whole order | The best of those places, with the tree's cost |
| Follower | The steps of the trunk that it has shared so far | Keeping its best exit while the trunk grows |
| Route | An order, and how many steps it shares with the product before it | The output of both searches, declared in src/rearranging.stet |
| CompactRoute | The same, with a chain's position for the product and its order | The exact search's many partial answers |
