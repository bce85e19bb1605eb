// Finds a good plain arrangement, in which the products all have one order and share all that
// match. The other moves seldom get there in a large recipe, since a long run of shared steps only
// pays once many products have joined it.
part of local

// What corresponds from one product to the next, whatever its settings, as in "the second smooth".
data Role { kind: Kind, nth: Size }

// The role of each step of each job.
type Casting = List<List<Role>>

// An order for all the products.
data Lineup { casting: Frozen<Casting>, order: List<Role> }

// The steps of one kind are counted from the lowest key up, and then as they're written.
fn roles_of(job: Job, key: fn(Step) -> Int) -> List<Role> {
  List.filled_by(job.steps.size, at => {
    own = job.steps[at]
    ahead = job.own_order().filter(other => (key(job.steps[other]), other) < (key(own), at))
    Role { kind: own.kind(), nth: ahead.count(other => job.steps[other].kind() == own.kind()) }
  })
}

// Products may be on one pattern as they're written, or only have the same steps in common. So the
// roles are given out both by position and by how common a step is.
fn Problem.castings(self) -> List<Casting> {
  uses = @jobs.flat_map(job => job.steps).group_by(step => step)
  var ranks = Map<Step, Int>()
  for rank, step in uses.keys().sorted_by(each_one => -uses[each_one].size) { ranks[step] = rank }

  var found: List<Casting> = [@jobs.map(job => roles_of(job, _ => 0))]
  found.push_unique(@jobs.map(job => roles_of(job, step => ranks[step])))
  found
}

// The orders to start from: the one that suits a product alone, the same with the roles that have
// the fewest settings first, and the one that's written.
fn Problem.lineups(self, take casting: Casting) -> List<Lineup> {
  var settings = Map<Role, Set<Step>>(), alone = List<Role>()
  for job in @jobs {
    own = casting[job.branch]
    for at, step in job.steps { settings.get_or_insert(own[at], Set()).add(step) }
    for at in @candidates[job.branch][0] { alone.push_unique(own[at]) }
  }

  orders = Set.of([copy alone, alone.sorted_by(role => settings[role].size), settings.keys()])
  frozen = Frozen.of(casting)
  orders.map(order => Lineup { casting: frozen, order })
}

// Each product keeps as near to the order as its declared swaps and its pin allow.
fn Problem.lined_up(self, lineup: Lineup) -> Tree {
  Tree.sharing_all(@scene, @jobs.map(job => {
    own = lineup.casting.value[job.branch]
    Frozen.of(job.chain(nearest_allowed(job, lineup.order.filter_map(role => own.find(role)))))
  }))
}

// Moves one role at a time for as long as that's better. `best` is kept up to date, in case the
// effort runs out.
fn Problem.polish_lineup(self, take lineup: Lineup, edit best: Tree, edit effort: Effort) {
  var rank = @lined_up(lineup).cost().rank(@ceiling)
  loop {
    before = rank
    for to in 0..lineup.order.size {
      for from in 0..lineup.order.size {
        // Trading neighbors is tried just once.
        if from == to or from + 1 == to { continue }

        var other = copy lineup
        role = other.order.remove(from)
        other.order.insert(to, role)
        tree = @lined_up(other)
        effort.spend(
          prices.lined_up_product * @jobs.size + prices.lined_up_step * tree.step_count()
        )
        if tree.cost().rank(@ceiling) < rank {
          (lineup, rank) = (other, tree.cost().rank(@ceiling))
          @keep_better(edit best, tree)
        }
      }
    }

    if rank == before { return }
  }
}

// The most promising order goes first, as it may take all the effort.
fn Problem.plain_tree(self, allowed: Int) -> Tree {
  starts = @castings()
    .flat_map(casting => @lineups(casting))
    .map(lineup => (@lined_up(lineup).cost().rank(@ceiling), lineup))
    .sorted_by(((rank, _)) => rank)
  var best = @lined_up(starts[0].1), effort = Effort { left: allowed }
  for (_, lineup) in starts {
    @polish_lineup(lineup, edit best, edit effort) catch Spent(_) { break }
  }

  best
}
