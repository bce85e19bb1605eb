// Good orders for one product's steps, where there are too many to try them all.
import ./cost { Image }
import ./job { Bits, Job, bit }
import ./tree { cost_alone }

// Goes on from the steps that have begun, with the others as they come in `preferred`.
pub fn completed(begun: [Size], preferred: [Size]) -> List<Size> {
  var order = copy begun
  for at in preferred { order.push_unique(at) }
  order
}

// The steps in the wanted order, except that each waits for those that it can't pass.
pub fn nearest_allowed(job: Job, wanted: [Size]) -> List<Size> {
  var done: Bits = 0
  List.filled_by(wanted.size, _ => {
    next = wanted.first_where(at => job.is_ready(at, done)) else panic("some step is ready")
    done |= bit(next)
    next
  })
}

// Brings the step at `from` up to `to`, along with those in between that it can't pass.
fn hoisted(job: Job, order: [Size], from: Size, to: Size) -> List<Size> {
  var moving: Bits = bit(order[from])
  for at in reverse order[to..=from] {
    if (moving & bit(at)) != 0 { moving |= job.waits_for[at] }
  }

  completed(order[..to] + order[to..=from].filter(at => (moving & bit(at)) != 0), order)
}

// Hoists steps for as long as that lowers the rank. The first `fixed` stay where they are.
pub fn polished<K: Ordered + Copy + Owned, E>(
  job: Job,
  take order: List<Size>,
  fixed: Size,
  rank: fn([Size]) -> K fails E,
) -> List<Size> {
  var best = rank(order)
  loop {
    before = copy order
    for to in fixed..order.size {
      for from in to + 1..order.size {
        other = hoisted(job, order, from, to)
        if other == order { continue }
        other_rank = rank(other)
        if other_rank < best { (order, best) = (other, other_rank) }
      }
    }

    if order == before { return order }
  }
}

// The orders that suit a product that shares nothing: for its work, for the peak if it runs early,
// and for the peak if it runs last. Then its own order, which costs the engineer no checking.
pub fn candidate_orders(job: Job, scene: Image) -> List<List<Size>> {
  own = job.own_order()
  var candidates = List<List<Size>>(), order = copy own
  for aim in [Aim.work, :early, :last] {
    order = polished(job, order, 0, tried => {
      branch = cost_alone(job.chain(tried), 0, scene)
      first = match aim {
        :work => 0
        :early => branch.cost.peak
        :last => branch.size
      }

      (first, branch.cost.work, branch.cost.reordered)
    })

    candidates.push_unique(order)
  }

  candidates.push_unique(own)
  candidates
}

type Aim = work | early | last
