// Writes large amounts, and changes in them, in a few characters.

const prefixes: List<Text> = ["", "k", "M", "G", "T", "P", "E", "Z", "Y", "R", "Q"]

// Three significant digits and a metric prefix, as in "2.92 M". Each prefix is 1,000 of the last.
// Beyond the last one, zeros are added, as in "12300 Q".
fn scaled(amount: i128) -> Text {
  require amount >= 0

  if amount < 1000 { return "{amount} " }

  var unit: i128 = 10, dropped_digits = 1
  while rounded(amount, unit) >= 1000 {
    unit *= 10
    dropped_digits += 1
  }

  digits = "{rounded(amount, unit)}"
  thousands = min((dropped_digits + 2) / 3, prefixes.size - 1)
  whole = dropped_digits + 3 - 3 * thousands
  number = if whole >= 3 {
    digits.pad_end(whole, '0')
  } else {
    "{digits[..whole]}.{digits[whole..]}"
  }

  "{number} {prefixes[thousands]}"
}

// How many of an even unit the amount is, to the nearest one.
fn rounded(amount: i128, unit: i128) -> i128 { (amount / (unit / 2) + 1) / 2 }

pub fn pixels(amount: i128) -> Text { "{scaled(amount)}px" }

pub fn bytes(amount: i128) -> Text { "{scaled(amount)}B" }

// A percentage, to a tenth. It's never rounded down to 0% or up to 100%.
pub fn percent(part: i128, whole: i128) -> Text {
  require part >= 0 and whole > 0 and part / whole < 100

  tenths = part.mul_div(1000, whole, :half_up) else panic("a part is under 100 wholes")
  if tenths == 0 and part > 0 { return "<0.1%" }
  if tenths == 1000 and part < whole { return ">99.9%" }
  if tenths % 10 == 0 { "{tenths / 10}%" } else { "{tenths / 10}.{tenths % 10}%" }
}

// How many times the one amount is the other, as in "181k×". That has to be 100 or more.
fn multiple(amount: i128, of: i128) -> Text {
  // From 1,000 on, `scaled` does the rounding.
  times = amount / of
  rounds_up = times < 1000 and amount % of >= of - amount % of
  scaled(if rounds_up { times + 1 } else { times }).replace(" ", "") + "×"
}

// A rise to 100 times as much or more is a multiple, since its percentage could be too long to
// show.
pub fn change(before: i128, after: i128) -> Text {
  // No change is too small to show.
  claim (result == "same") == (after == before)

  if after < before {
    "▼ {percent(before - after, before)}"
  } else if after / before >= 100 {
    "▲ {multiple(after, before)}"
  } else if after > before {
    "▲ {percent(after - before, before)}"
  } else {
    "same"
  }
}
