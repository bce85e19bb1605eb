// A search counts what it does, and not the time, so that it gives one answer on every machine.
// prices.stet says what a unit of effort is, and how many each piece of work takes.

pub data Effort { left: Int }

// The effort has run out.
pub data Spent {}

pub fn Effort.spend(edit self, units: Int) {
  if units > @left { fail Spent {} }
  @left -= units
}
