test "amounts have three significant digits" {
  expect bytes(0) == "0 B" and bytes(999) == "999 B"
  expect bytes(1000) == "1.00 kB" and bytes(21_152) == "21.2 kB" and bytes(209_760) == "210 kB"
  expect bytes(999_499) == "999 kB" and bytes(999_500) == "1.00 MB"
  expect pixels(2_920_250) == "2.92 Mpx"
  expect pixels(40_004_000_300_000_000_000_000_000_000) == "40.0 Rpx"
}

test "a change is never rounded away" {
  expect change(200, 200) == "same"
  expect change(200, 119) == "▼ 40.5%" and change(200, 600) == "▲ 200%"
  expect change(1_000_000, 1_000_001) == "▲ <0.1%" and change(1_000_000, 1) == "▼ >99.9%"
}
