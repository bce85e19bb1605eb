// What the engineer wants of an arrangement: that it fits the storage limit, and then less work.
import ./recipe { LimitMb }
import ./workload { Totals }

pub fn bytes_in(limit: LimitMb) -> Int { limit * 1_000_000 }

spec fn fits(totals: Totals, limit: LimitMb) -> Bool {
  limit == 0 or totals.peak_storage <= limit * 1_000_000
}

// The bytes by which the peak is over the limit, or none if it fits.
pub fn excess(totals: Totals, limit: LimitMb) -> i128? {
  claim (result is none) == fits(totals, limit)
  claim if result is some(bytes) { limit * 1_000_000 + bytes == totals.peak_storage }

  if limit == 0 or totals.peak_storage <= bytes_in(limit) { return none }
  totals.peak_storage - bytes_in(limit)
}

pub fn is_better(a: Totals, b: Totals, limit: LimitMb) -> Bool {
  claim result == match (fits(a, limit), fits(b, limit)) {
    (true, false) => true
    (false, true) => false
    (true, true) => a.work < b.work or (a.work == b.work and a.peak_storage < b.peak_storage)
    (false, false) =>
      a.peak_storage < b.peak_storage or (a.peak_storage == b.peak_storage and a.work < b.work)
  }

  // It's never better to take more of one thing for no less of the other.
  claim if result { a.work < b.work or a.peak_storage < b.peak_storage }

  (excess(a, limit) else 0, a.work, a.peak_storage)
    < (excess(b, limit) else 0, b.work, b.peak_storage)
}
