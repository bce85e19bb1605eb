// A slow model of a proposal, as "Proposals" in README.md describes one. It tries every key at
// every row, until that leads to nothing new, and calls none of the search's code.
import ./night { Night }
import ./recipe { Branch, LimitMb, Place, Recipe, Route }
import ./workload { Totals }

// The recipes that K, J, p, [, ] and m lead to at one row.
fn one_key_away(recipe: Recipe, place: Place) -> List<Recipe> {
  var found = List<Recipe>()
  offers = recipe.merge_offers(place)
  for key in 0..5 + offers.size {
    var next = copy recipe
    _ = match key {
      0 => next.move_up(place)
      1 => next.move_down(place)
      2 => next.unshare(place)
      3 => next.run_earlier(place)
      4 => next.run_later(place)
      else => next.merge(place, offers[key - 5])
    } catch _ {
      continue
    }

    found.push(next)
  }

  found
}

pub data Reached { branches: List<Branch>, totals: Totals }

// What the keys can lead to, less whatever has a pinned product's steps in another order.
pub fn reachable_from(start: Recipe) -> List<Reached> {
  var waiting: List<Recipe> = [start], seen = Set.of([start.branches]), reached = List<Reached>()
  while waiting.pop() is some(recipe) {
    night = Night.of(recipe)
    reached.push(Reached { branches: recipe.branches, totals: night.workload.totals })
    for row in night.rows[1..] {
      for next in one_key_away(recipe, row.place) {
        if seen.add(next.branches) { waiting.push(next) }
      }
    }
  }

  pinned = start.branches.map(branch => branch.product).filter(product => product.is_pinned)
  reached.filter(end => pinned.all(product => end.branches.any(now => now.product == product)))
}

// The lower grade is the better one, and the last number only breaks ties. Names have to differ.
pub fn Reached.grade(self, start: Recipe) -> (Bool, i128, i128, Int) {
  (work, peak) = (@totals.work, @totals.peak_storage)
  reordered = @branches.count(now => start.branches.all(was => was.product != now.product))
  if start.settings.storage_limit_mb == 0 or peak <= start.settings.storage_limit_mb * 1_000_000 {
    (false, work, peak, reordered)
  } else {
    (true, peak, work, reordered)
  }
}

pub fn Reached.of(recipe: Recipe) -> Reached {
  Reached { branches: recipe.branches, totals: Night.of(recipe).workload.totals }
}

// A limit at each peak that can be reached, one just under each, and none.
pub fn limits_to_try(reached: [Reached]) -> List<LimitMb> {
  peaks = Set.of(reached.map(each_one => Int(each_one.totals.peak_storage)))
  Set.of(
    peaks.keys()
        .flat_map(peak => [LimitMb(peak.ceil_div(1_000_000)), LimitMb((peak - 1) / 1_000_000)])
      + [0]
  ).keys()
}

fn orders_of(length: Size) -> List<List<Size>> {
  if length == 0 { return [[]] }
  orders_of(length - 1)
    .flat_map(order => List.filled_by(length, at => order[..at] + [Size(length - 1)] + order[at..]))
}

// Every product has its steps in that order, and shares all that match. None if that's not allowed.
fn plain_arrangement(recipe: Recipe, order: List<Size>) -> Recipe? {
  titles = recipe.branches.map(branch => order.map(at => branch.product.steps[at].title()))
  var routes = List<Route>(), above = List<Text>()
  for branch in List.filled_by(titles.size, at => Size(at)).sorted_by(at => copy titles[at]) {
    var shared = 0
    while shared < above.size and above[shared] == titles[branch][shared] { shared += 1 }
    routes.push(Route { branch, order, shared })
    above = titles[branch]
  }

  recipe.rearranged(routes)
}

// The plain arrangements of products that all have the same number of steps.
pub fn plain_arrangements(recipe: Recipe) -> List<Reached> {
  orders_of(recipe.branches[0].product.steps.size)
    .filter_map(order => Reached.of(try plain_arrangement(recipe, order)))
}
