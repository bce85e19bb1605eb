import ./samples { Sample, crop, small_source }

// The change that a new step's form asks for, once these values are typed into its first fields.
fn filled(kind: Kind, values: [Str]) -> Change {
  var form = Form.to_add_step(:below, kind, small_source)
  for at, value in values { form.entries[at].typed = value }
  form.change()
}

test "a form that's left alone changes nothing" {
  sample = each(Sample.all)
  expect Form.to_edit(:step(sample.step), small_source).change() == :set_step(sample.step)
  expect Form.to_edit(:source, small_source).change() == :set_source(small_source)
  expect Form.to_edit(:product("Port"), small_source).change() == :rename_product("Port")
}

test "the source's form keeps each value apart" (source: Source, typed: Source) {
  var form = Form.to_edit(:source, source)
  expect form.change() == :set_source(source)

  for at, value in [typed.width, typed.height, typed.bytes_per_pixel, typed.scenes] {
    form.entries[at].typed = "{value}"
  }

  expect form.change() == :set_source(typed)
}

test "the suggested crop is the middle of the scene" {
  form = Form.to_add_step(:above, :crop, Source { ..small_source, width: 200, height: 40 })
  expect form.change() == :add_step(:above, crop(50, 10, 100, 20))
}

test "each number may be at its limits, and no further" {
  (item, at, low, high) = each(
    (Item.source, 0, 1, 10_000_000),
    (Item.source, 1, 1, 10_000_000),
    (Item.source, 2, 1, 10_000),
    (Item.source, 3, 1, 1_000_000),
    (Item.step(crop(1, 2, 3, 4)), 0, 0, 9_999_999),
    (Item.step(crop(1, 2, 3, 4)), 1, 0, 9_999_999),
    (Item.step(crop(1, 2, 3, 4)), 2, 1, 10_000_000),
    (Item.step(crop(1, 2, 3, 4)), 3, 1, 10_000_000),
    (Item.step(:smooth(2)), 0, 1, 10_000),
    (Item.step(:sharpen(2)), 0, 1, 10_000),
    (Item.step(:shrink(2)), 0, 1, 10_000),
    (Item.step(:calibrate(2)), 0, 1, 10_000),
  )
  value = each(low - 1, low, high, high + 1)
  var form = Form.to_edit(item, small_source)
  form.entries[at].typed = "{value}"
  if low <= value <= high {
    expect form.change() succeeds
  } else {
    expect form.change() fails Refused { .. }
  }
}

test "typed values replace the suggested ones" {
  expect filled(:crop, ["0", "", " 7 "]) == :add_step(:below, crop(0, 25, 7, 50))
  expect filled(:shrink, ["2.5"]) == :add_step(:below, :shrink(2.5))
  expect filled(:shrink, ["10000"]) == :add_step(:below, :shrink(10_000))
}

test "a value that's out of range is refused" {
  expect filled(:smooth, [
    each("0", "-1", "10001", "1.5", "x", "99999999999999999999"),
  ]) fails Refused { reason: "Radius must be a whole number from 1 to 10000" }
  expect filled(:shrink, [each("0.99", "2.125", "10000.01", "half")]) fails Refused { .. }
  expect filled(:crop, ["10000000"]) fails Refused { .. }
}

test "nothing that's typed causes a panic" (kind: Kind, value: Text, name: Text) {
  _ = filled(kind, [value]) catch Refused(_) {}
  var form = Form.to_add_product("Product 2")
  form.entries[0].typed = name
  _ = form.change()
}
