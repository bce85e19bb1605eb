import ./amounts
import ./by_hand { Reached, limits_to_try, reachable_from }
import ./recipe { LimitMb, Source }
import ./samples {
  areas_by_product, branch, coast, crop, declaring, drawn, harbors, partly_pinned, pinning,
  quarters, recipe_of,
}

fn answer_to(take recipe: Recipe, limit: LimitMb = 0) -> Answer {
  recipe.settings.storage_limit_mb = limit
  propose(Version { night: Frozen.of(Night.of(recipe)), selected: 0 })
}

fn proposal_for(recipe: Recipe, limit: LimitMb = 0) -> Proposal {
  :better(proposal) = answer_to(recipe, limit) else panic("there's a better arrangement")
  proposal
}

fn Proposal.figures(self) -> (i128, i128) {
  totals = @version.night.workload.totals
  (totals.work, totals.peak_storage)
}

fn Proposal.shown(self) -> Text {
  "{amounts.pixels(@figures().0)}, {amounts.bytes(@figures().1)}"
}

fn Proposal.listed(self) -> List<Size> { @reordered.map(product => product.branch) }

test "the coast's best arrangement depends on what's declared" {
  proposal = proposal_for(coast())
  expect proposal.figures().0 == 359_064_406_080 and proposal.shown() == "359 Gpx, 2.30 GB"
  expect proposal.listed() == [0, 1] and proposal.is_best
  expect answer_to(proposal.version.night.recipe) is :none_exists

  freer = proposal_for(declaring(coast(), [(:calibrate, :shrink)]))
  expect freer.shown() == "331 Gpx, 1.31 GB" and freer.listed() == [0, 1, 2]

  fixed = proposal_for(recipe_of(coast().branches, coast().settings.source))
  expect fixed.shown() == "3.81 Tpx, 2.35 GB" and fixed.listed() == []
}

test "six products get the best possible, which taking every merge would miss" {
  totals = Night.of(harbors()).workload.totals
  expect amounts.pixels(totals.work) == "5.83 Tpx"
    and amounts.bytes(totals.peak_storage) == "2.89 GB"

  proposal = proposal_for(harbors())
  expect proposal.figures() == (263_407_921_200, 1_092_739_328) and proposal.is_best
}

test "a tighter limit is met with more work, and one that can't be met with the lowest peak" {
  shared = proposal_for(quarters(), 8)
  expect shared.shown() == "114 Mpx, 8.00 MB" and shared.listed() == []

  cropped = each(proposal_for(shared.version.night.recipe, 7), proposal_for(quarters(), 6))
  expect cropped.figures() == (139_024_032, 6_004_004) and cropped.is_best
  expect cropped.listed() == [0, 1, 2, 3, 4]
}

// They can all share two steps, if A takes the order of the others or they take A's.
fn one_against_two() -> Recipe {
  recipe = recipe_of(
    [
      branch("A", 0, [:smooth(2), :calibrate(105)]),
      branch("B", 0, [:calibrate(105), :smooth(2), :sharpen(1)]),
      branch("C", 0, [:calibrate(105), :smooth(2), :shrink(2)]),
    ],
    Source { width: 1000, height: 1000, bytes_per_pixel: 1, scenes: 1 },
  )
  declaring(recipe, [(:calibrate, :smooth), (:calibrate, :sharpen), (:smooth, :sharpen)])
}

test "of two arrangements with the same figures, the one that reorders fewer products is proposed" {
  proposal = proposal_for(one_against_two())
  expect proposal.shown() == "39.3 Mpx, 2.00 MB"
  expect proposal.reordered == [Reordered { branch: 0, steps: [:calibrate(105), :smooth(2)] }]
}

test "the other products are arranged around a pinned one" {
  proposal = proposal_for(pinning(one_against_two(), [0]))
  expect proposal.shown() == "39.3 Mpx, 2.00 MB" and proposal.is_best
  expect proposal.reordered == [
    Reordered { branch: 1, steps: [:smooth(2), :calibrate(105), :sharpen(1)] },
    Reordered { branch: 2, steps: [:smooth(2), :calibrate(105), :shrink(2)] },
  ]
}

test "with every product pinned, steps are still shared, as if no swap were declared" {
  proposal = proposal_for(pinning(coast(), [0, 1, 2]))
  expect proposal.shown() == "3.81 Tpx, 2.35 GB" and proposal.listed() == []
  expect answer_to(proposal.version.night.recipe) is :none_exists
}

test "a proposal is made just when the keys can reach something better, and is the best of that" (
  seed: u64,
) {
  lengths: List<Size> = each([1], [3, 2], [2, 2, 2])
  var recipe = drawn(seed, lengths)
  if each(false, true) { recipe = partly_pinned(seed, recipe) }
  reached = reachable_from(recipe)
  for limit in limits_to_try(reached) {
    recipe.settings.storage_limit_mb = limit
    best = reached.map(other => other.grade(recipe)).min()
    if best == Reached.of(recipe).grade(recipe) {
      expect answer_to(recipe, limit) is :none_exists
    } else {
      proposal = proposal_for(recipe, limit)
      expect Reached.of(proposal.version.night.recipe).grade(recipe) == best and proposal.is_best
      expect proposal.reordered.size == best?.3
    }
  }
}

test "four products of four steps always get a certain answer" (seed: u64, limit: u8) {
  answer = answer_to(samples.all_declared(drawn(seed, [4, 4, 4, 4])), limit)
  expect answer is :none_exists or (answer is :better(proposal) and proposal.is_best)
}

test "a recipe is refused just when it has over 500 products, or one has over 10 steps" {
  (products, steps) = each((500, 0), (501, 0), (1, 10), (1, 11))
  recipe = recipe_of(List.filled(products, branch("A", 0, List.filled(steps, Step.smooth(1)))))
  expect (answer_to(recipe) is :too_large) == (products > 500 or steps > 10)
}

test "with too many products to be certain, it doesn't say that it is" {
  steps: List<Step> = [:smooth(2), crop(10, 10, 20, 20)]
  recipe = samples.all_declared(recipe_of(List.filled(20, branch("A", 0, steps))))
  proposal = proposal_for(recipe)
  expect not proposal.is_best and proposal.version.night.rows.size == 23
  expect answer_to(proposal.version.night.recipe) is :none_found
}

test "210 tiles share what pays, or crop first if that's all that fits" {
  expect amounts.pixels(Night.of(samples.tiles()).workload.totals.work) == "250 Tpx"

  free = proposal_for(samples.tiles())
  expect free.shown() == "1.61 Tpx, 1.93 GB" and free.reordered.size == 10

  tight = proposal_for(samples.tiles(), 1000)
  expect tight.shown() == "2.23 Tpx, 981 MB"

  // From there, no one tile would gain by smoothing the whole scene.
  expect proposal_for(tight.version.night.recipe).figures() == free.figures()
}

test "many products on one pattern come within a tenth of giving them all one order" {
  set_time_limit(120s)
  (count, most_gpx, work, peak) = each(
    (100, 467, 424_574_853_300, 1_163_364_768),
    (200, 755, 657_598_699_200, 1_251_332_352),
    (500, 1740, 1_485_984_436_800, 1_205_604_000),
  )
  found = proposal_for(samples.patterned(count)).figures()
  expect found.0 <= most_gpx * 1_000_000_000

  // The exact figures show any change in how the search spends its effort.
  expect found.0 == work and found.1 == peak
}

test "the other tiles share the smoothing that a pinned one has to do" {
  proposal = proposal_for(pinning(samples.tiles(), [0]))
  expect proposal.shown() == "7.21 Tpx, 1.94 GB" and proposal.listed() == []
}

test "a pin holds even if nothing then fits, and the work is kept low at that peak" {
  proposal = proposal_for(pinning(samples.tiles(), [1]), 1000)
  expect proposal.shown() == "1.61 Tpx, 1.93 GB" and not proposal.listed().has(1)
}

test "a proposal leaves every product the same size and in the same place" (seed: u64) {
  // Two products are searched in full, and fifteen aren't.
  branches = drawn(seed, List.filled(each(2, 15), 2)).branches.map(each_one => {
    branch(each_one.product.name, 0, each_one.product.steps + [:shrink(1.5), :shrink(2.5)])
  })

  recipe = samples.all_declared(recipe_of(branches))
  :better(proposal) = answer_to(recipe) else return
  expect areas_by_product(proposal.version.night.value) == areas_by_product(Night.of(recipe))
}
