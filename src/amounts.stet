// Writes large amounts, and changes in them, in a few characters.

const prefixes: List<Text> = ["", "k", "M", "G", "T", "P", "E", "Z", "Y", "R", "Q"]

// Three significant digits and a metric prefix, as in "2.92 M". Each prefix is 1,000 of the last.
fn scaled(amount: i128) -> Text {
  require amount >= 0

  if amount < 1000 { return "{amount} " }

  var unit: i128 = 10, dropped_digits = 1
  while (amount + unit / 2) / unit >= 1000 {
    unit *= 10
    dropped_digits += 1
  }

  digits = "{(amount + unit / 2) / unit}"
  whole = (dropped_digits + 2) % 3 + 1
  number = if whole == 3 { digits } else { "{digits[..whole]}.{digits[whole..]}" }
  "{number} {prefixes[(dropped_digits + 2) / 3]}"
}

pub fn pixels(amount: i128) -> Text { "{scaled(amount)}px" }

pub fn bytes(amount: i128) -> Text { "{scaled(amount)}B" }

// A percentage, to a tenth. It's never rounded to 0% or 100% unless it's exactly that.
pub fn percent(part: i128, whole: i128) -> Text {
  require part >= 0 and whole > 0

  tenths = (part * 1000 + whole / 2) / whole
  if tenths == 0 and part > 0 { return "<0.1%" }
  if tenths == 1000 and part < whole { return ">99.9%" }
  if tenths % 10 == 0 { "{tenths / 10}%" } else { "{tenths / 10}.{tenths % 10}%" }
}

pub fn change(before: i128, after: i128) -> Text {
  if after < before {
    "▼ {percent(before - after, before)}"
  } else if after > before {
    "▲ {percent(after - before, before)}"
  } else {
    "same"
  }
}
