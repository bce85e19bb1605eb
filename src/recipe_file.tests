import system { FakeDisk }
import ./samples { Scene, Sketch, forked, sketched }

with Fs, Disk, FileInfo, FileControl = FakeDisk.new()

const by_hand = """
  \{"source": \{"width": 100, "height": 80, "bytes_per_pixel": 2, "scenes": 10},
   "safe_swaps": [["crop", "shrink"]],
   "products": [
     \{"name": "A", "steps": [\{"shrink": 2.5}, \{"crop": \{"x": 1, "y": 2, "width": 3, "height": 4}}]},
     \{"name": "B", "shared_steps": 1, "steps": [\{"shrink": 2.5}, \{"smooth": 3}]}]}
  """

fn open_text(text: Str) -> Recipe {
  Fs.files["r.json"] = copy text.bytes
  open("r.json").1.recipe
}

test "a recipe comes back as it was saved" (
  scene: Scene,
  sketches: List<Sketch>,
  swaps: List<(Kind, Kind)>,
  source: Source,
  name: Name,
  limit: LimitMb,
  pins: List<u8>,
) {
  var branches = copy sketched(scene, sketches).branches
  branches[0].product.name = name  // It may be another product's too.
  for at in pins { branches[at % branches.size].product.is_pinned = true }
  var recipe = samples.recipe_of(branches, source)
  recipe.settings.storage_limit_mb = limit
  for (a, b) in swaps { recipe.toggle_swap(a, b) }
  expect decode(encode(recipe)) == recipe
}

test "whatever a name holds, the recipe's text is safe to print, and reads back" {
  var every_char = ""
  for code in 0..=0x10ffff {
    if Char.of(u32(code)) is some(char) { every_char.push_char(char) }
  }

  var recipe = forked()
  recipe.rename_product(0, every_char)
  text = encode(recipe)
  expect text.char_list().count(char => char != '\n' and char.is_unsafe_to_print()) == 0
  expect decode(text) == recipe
}

const coast_file: [u8] = embed "../examples/coast.json"

test "the coast that the tests use is examples/coast.json" {
  expect decode(coast_file) == samples.coast()
}

test "a file can be written by hand" {
  recipe = open_text(by_hand)
  expect recipe.is_safe_to_swap(:shrink, :crop) and not recipe.is_safe_to_swap(:crop, :smooth)
  expect recipe.branches[1] == samples.branch("B", 1, [:shrink(2.5), :smooth(3)])
}

test "a file that breaks a rule is refused" {
  (good, bad) = each(
    (`"shared_steps": 1`, `"shared_steps": 2`),
    (`"shared_steps": 1`, `"shared_steps": -1`),
    (`"shared_steps"`, `"shared"`),
    (`"safe_swaps"`, `"swaps"`),
    (`"scenes": 10`, `"scenes": 10, "bands": 3`),
    (`"x": 1`, `"x": 1, "z": 1`),
    (`"x": 1`, `"x": 100`),
    (`"y": 2`, `"y": 80`),
    (`"smooth": 3`, `"smooth": 0`),
    (`"smooth"`, `"rotate"`),
    (`2.5`, `0.5`),
    (`2.5`, `2.555`),
    (`"B"`, `" "`),
    (`"scenes": 10`, `"scenes": 1000001`),
  )
  expect open_text(by_hand.replace(good, bad)) fails Refused { .. }
}

fn with_limit(value: Str) -> Text {
  by_hand.replace(`"safe_swaps"`, `"storage_limit_mb": ` + value + `, "safe_swaps"`)
}

test "a storage limit is saved, and is left out when there's none" {
  limit = each(0, 6, 1_000_000_000)
  recipe = open_text(with_limit("{limit}"))
  expect recipe.settings.storage_limit_mb == limit
    and open_text(by_hand).settings.storage_limit_mb == 0
  expect encode(recipe).contains("\"storage_limit_mb\": {limit},") == (limit > 0)
}

test "a file with a limit that the form would refuse is refused" {
  value = each("-1", "1.5", "6.0", "1e3", "1000000001", "null", "true", `"6"`)
  expect open_text(with_limit(value)) fails Refused { .. }
}

fn with_pin(value: Str) -> Text { by_hand.replace(`"B",`, `"B", "pinned": ` + value + ",") }

test "a pin is saved in its product, and is left out otherwise" {
  unpinned = open_text(by_hand)
  expect open_text(with_pin("false")) == unpinned and not encode(unpinned).contains("pinned")

  pinned = open_text(with_pin("true"))
  expect pinned == samples.pinning(unpinned, [1])
  expect encode(pinned) == encode(unpinned).replace(`"B",`, "\"B\",\n      \"pinned\": true,")
}

test "a file whose pin isn't true or false is refused" {
  expect open_text(with_pin(each(`"yes"`, "null", `"true"`, "1", "0", "[]"))) fails Refused { .. }
}

test "a file with no products is refused" {
  no_products = by_hand.cut_text(`"products"`).0 + `"products": []}`
  expect open_text(no_products) fails Refused { reason: "it has no products" }
}

test "a change of one letter in the file is noticed, even after a save" {
  var file = open("r.json").0
  file.save(forked(), overwrites: false)
  theirs = encode(forked()).replace("Port", "Fort")
  Fs.files["r.json"] = copy theirs.bytes
  for _ in 0..2 {
    expect file.save(Recipe.new(), overwrites: false) fails ChangedElsewhere {}
  }

  expect Fs.files["r.json"] == theirs
}

test "a save doesn't ask if the file is gone, or already holds the same" {
  Fs.files["r.json"] = copy by_hand.bytes
  var file = open("r.json").0
  if each(true, false) { io.remove("r.json") } else { io.save("r.json", encode(forked())) }
  file.save(forked(), overwrites: false)
  expect open("r.json").1.recipe == forked()
}

test "a file that has changed is only overwritten on request" {
  if each(true, false) { Fs.files["r.json"] = copy by_hand.bytes }
  var file = open("r.json").0
  Fs.files["r.json"] = copy "someone else's".bytes
  expect file.save(forked(), overwrites: false) fails ChangedElsewhere {}
  expect Fs.files["r.json"] == "someone else's"

  file.save(forked(), overwrites: true)
  expect open("r.json").1.recipe == forked()
  file.save(Recipe.new(), overwrites: false)
  expect open("r.json").1.recipe == Recipe.new()
}
