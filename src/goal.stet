// What the engineer wants of an arrangement: that it fits the storage limit.
import ./recipe { LimitMb }
import ./workload { Totals }

pub fn bytes_in(limit: LimitMb) -> Int { limit * 1_000_000 }

spec fn fits(totals: Totals, limit: LimitMb) -> Bool {
  limit == 0 or totals.peak_storage <= limit * 1_000_000
}

// The bytes by which the peak is over the limit, or none if it fits.
pub fn excess(totals: Totals, limit: LimitMb) -> i128? {
  claim (result is none) == fits(totals, limit)
  claim if result is some(bytes) { limit * 1_000_000 + bytes == totals.peak_storage }

  if limit == 0 or totals.peak_storage <= bytes_in(limit) { return none }
  totals.peak_storage - bytes_in(limit)
}
