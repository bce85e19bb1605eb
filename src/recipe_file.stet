// Reads and writes a recipe as JSON, and keeps track of the file that it came from.
import file_changes { Writer }
import io
import json { Json }
import system { FsError }
import ./change { Refused }
import ./night { Night }
import ./recipe { Branch, LimitMb, Name, Product, Recipe, Settings, Source }
import ./step { Kind, Step }

// `shared_steps` is how many of its first steps a product shares with the one before it.
data SavedProduct { name: Name, pinned: Bool? = none, shared_steps: Size = 0, steps: List<Step> }

SavedProduct is Json { null_is_none = false }

data Saved {
  source: Source,
  storage_limit_mb: LimitMb? = none,
  safe_swaps: List<(Kind, Kind)> = [],
  products: List<SavedProduct>,
}

Saved is Json {
  is_saved = true
  null_is_none = false
}

fn to_saved(recipe: Recipe) -> Saved {
  products = recipe.branches.map(branch => SavedProduct {
    name: branch.product.name,
    pinned: if branch.product.is_pinned { true } else { none },
    shared_steps: branch.shared,
    steps: branch.product.steps,
  })

  Settings { source, storage_limit_mb, safe_swaps } = recipe.settings
  Saved {
    source,
    storage_limit_mb: if storage_limit_mb == 0 { none } else { storage_limit_mb },
    safe_swaps,
    products,
  }
}

fn from_saved(saved: Saved) -> Recipe {
  if saved.products.is_empty() { fail Refused { reason: "it has no products" } }

  branches = saved.products.map(product => Branch {
    product: Product {
      name: product.name,
      steps: product.steps,
      is_pinned: product.pinned else false,
    },
    shared: product.shared_steps,
  })

  settings = Settings {
    source: saved.source,
    storage_limit_mb: saved.storage_limit_mb else 0,
    safe_swaps: saved.safe_swaps,
  }

  Recipe.of(settings, branches) else fail Refused {
    reason: "a product shares steps that don't match those of the product before it",
  }
}

// Nothing of a recipe is left out of the record that's saved, and that record is never refused.
pub proof fn saved_record_is_whole(recipe: Recipe) { claim from_saved(to_saved(recipe)) == recipe }

pub fn encode(recipe: Recipe) -> Text {
  json.pretty(safe_to_print(json.encode(to_saved(recipe)))) + "\n"
}

// A recipe may be printed, and JSON lets a name keep some characters that a terminal would act on.
fn safe_to_print(compact_json: Str) -> Text {
  var safe = ""
  for char in compact_json.chars {
    if char.is_unsafe_to_print() {
      for unit in "{char}".to_utf16() { safe.add("\\u{Int(unit).hex(4)}") }
    } else {
      safe.push_char(char)
    }
  }

  safe
}

// An unknown field is refused, because the next save would drop it.
fn decode(contents: [u8]) -> Recipe {
  from_saved(json.decode_saved<Saved>(contents) catch e { fail Refused { reason: "{e}" } })
}

// `contents` is what the file held when it was last read or written, or none if it was missing.
pub type RecipeFile { path: Path, contents: Frozen<List<u8>>? }

// Something else has written the file since this program last read or wrote it.
pub data ChangedElsewhere {}

// There's no such file, and a save couldn't make it.
pub data CannotCreate { reason: FsError }

// A file that isn't there yet gives a new recipe, if that could be saved.
pub fn open(path: Path) -> (RecipeFile, Night) {
  claim never uses files except [io.read, io.stat, rehearse_save]

  contents = read_if_there(path)
  recipe = if contents is some(bytes) { decode(bytes) } else { Recipe.new() }
  if contents is none { rehearse_save(path, recipe) }

  night = Night.of(recipe) catch empty { fail Refused { reason: empty.reason() } }
  (RecipeFile { path, contents: contents.map(bytes => Frozen.of(bytes)) }, night)
}

fn read_if_there(path: Path) -> List<u8>? {
  io.read(path) catch e {
    if e.reason is :missing { return none }
    if is_out_of_reach(path) { fail CannotCreate { reason: e.reason } }
    fail e
  }
}

// Whether the path leads to no file, as when a folder on the way is a file or may not be entered.
fn is_out_of_reach(path: Path) -> Bool {
  (io.stat(path) is none) catch io.Error { reason: :denied | :invalid, .. } { true }
}

data Rehearsed {}

// Writes the recipe as a save would, and gives up just before the file would get its name.
fn rehearse_save(path: Path, recipe: Recipe) {
  claim never uses files except [file_changes.save_by_writer, Writer.add, Writer.flush]

  // The draft is always dropped.
  claim file_changes.save_by_writer never returned _

  file_changes.save_by_writer(path, draft => {
    draft.add(encode(recipe))
    draft.flush()  // A full disk may have room for an empty file.
    fail Rehearsed {}
  }) catch e {
    // If it's busy, someone else is creating it, and a save waits its turn.
    if e is io.Error(problem) and problem.reason is not :busy {
      fail CannotCreate { reason: problem.reason }
    }
  }
}

pub fn RecipeFile.is_new(self) -> Bool { @contents is none }

// Replaces the file in one step. Unless `overwrites`, it leaves a file that has changed alone.
pub fn RecipeFile.save(edit self, recipe: Recipe, overwrites: Bool) {
  claim never uses files except [io.update]

  // The screen takes no keys during a save, so it mustn't wait long for another one to finish.
  claim before io.update(wait: patience) { patience <= 10s }

  contents = encode(recipe).into_bytes()
  io.update(@path, wait: 5s, found => {
    if not overwrites and found is some(bytes) and bytes != contents and not @last_held(bytes) {
      fail ChangedElsewhere {}
    }

    copy contents
  })

  @contents = Frozen.of(contents)
}

fn RecipeFile.last_held(self, bytes: [u8]) -> Bool {
  @contents is some(known) and known.value == bytes
}
