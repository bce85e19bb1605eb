test "a shrink loses no ground" {
  expect Scale.of([:shrink(2.5)]).shrunk(Span { start: 6, end: 14 }) == Span { start: 2, end: 6 }
}
