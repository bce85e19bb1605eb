test "amounts have three significant digits" {
  expect bytes(0) == "0 B" and bytes(999) == "999 B"
  expect bytes(1000) == "1.00 kB" and bytes(21_152) == "21.2 kB" and bytes(209_760) == "210 kB"
  expect bytes(999_499) == "999 kB" and bytes(999_500) == "1.00 MB"
  expect pixels(2_920_250) == "2.92 Mpx"
  expect pixels(40_004_000_300_000_000_000_000_000_000) == "40.0 Rpx"
}

test "a change is never rounded away" {
  expect change(200, 200) == "same"
  expect change(200, 119) == "▼ 40.5%" and change(200, 600) == "▲ 200%"
  expect change(1_000_000, 1_000_001) == "▲ <0.1%" and change(1_000_000, 1) == "▼ >99.9%"
}

test "a large rise is a multiple" {
  expect change(1000, 99_999) == "▲ 9899.9%" and change(1000, 100_000) == "▲ 100×"
  expect change(10, 1004) == "▲ 100×" and change(10, 1005) == "▲ 101×"
  expect change(10, 9995) == "▲ 1.00k×" and change(10, 10_049) == "▲ 1.00k×"
  expect change(2, 361_203) == "▲ 181k×" and change(1, i128.max_value()) == "▲ 170000000Q×"
}

// 25,000 sharpens at the limits come to the first of these.
test "an amount beyond the last prefix has more digits" {
  quetta = i128(1_000_000_000_000_000) * 1_000_000_000_000_000
  expect pixels(1000 * quetta) == "1000 Qpx" and pixels(999 * quetta) == "999 Qpx"
  expect pixels(12_345 * quetta) == "12300 Qpx"
  expect pixels(i128.max_value()) == "170000000 Qpx"
  expect change(100_000_000 * quetta, 25_000_000 * quetta) == "▼ 75%"
}

test "any amount can be shown" (amount: i128) {
  if amount >= 0 { expect bytes(amount).ends_with("B") }
}
