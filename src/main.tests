// These tests run the real main on a simulated machine, where waiting takes no time.
import file_details
import sim
import sockets { FakeSignals }
import system { FakeDisk, FakeEnv, FakeLog, FakeStdin, FakeStdout }
import unix { FakeTerminal }
import extra/tui
import server/scenarios {
  HostProcess, becomes_true, main_host, read_file, run_command, set_disk_fault, start_command, wait,
  write_file,
}
import ./keyboard { backspace, ctrl_c, down, end, escape, home, right }
import ./recipe
import ./samples { forked }

// Runs a scene on a machine where r.json holds the forked recipe.
fn with_machine(scene: fn()) {
  scenarios.run(
    main,
    autostart: false,
    files: [("r.json", recipe_file.encode(forked()).bytes)],
    scene,
  )
}

fn screen(process: HostProcess) -> Text {
  var pane = tui.Pane.new(80, 24, 0)
  _ = pane.push(process.terminal_output().bytes)
  pane.frame(0).text()
}

// Types the keys, and waits for the screen to show the text.
fn press(process: HostProcess, keys: Str, expected: Str) {
  process.type_text(keys)
  expect becomes_true(1s, () => screen(process).contains(expected))
}

// Presses Escape, and waits for the dialog with those words to go.
fn close_dialog(process: HostProcess, words: Str) {
  process.type_text(escape)
  expect becomes_true(1s, () => not screen(process).contains(words))
}

fn start_on(file_name: Str) -> HostProcess {
  process = start_command(file_name, has_terminal: true)
  press(process, "", "A night of")
  process
}

fn set_scenes(process: HostProcess, scenes: Int) {
  press(process, "e\t\t\t{scenes}\r", "A night of {scenes} scenes")
}

fn with_scenes(scenes: recipe.SceneCount) -> Text {
  var changed = forked()
  changed.settings.source.scenes = scenes
  recipe_file.encode(changed)
}

fn expect_exit(process: HostProcess, keys: Str, code: Int) {
  process.type_text(keys)
  expect process.wait_for_exit(1s) == code
}

test "a new recipe is saved, and is there the next time" with scenarios {
  with_machine(() => {
    first = start_on("new.json")
    press(first, "nQuick look\ra48\r", "unsaved")
    press(first, "s", "Saved.")
    expect_exit(first, "q", 0)

    second = start_on("new.json")
    expect screen(second).contains("Shrink ÷8") and screen(second).contains("◆ Quick look")
    expect_exit(second, "q", 0)
  })
}

const new_notice = "This is a new recipe. Its file doesn't exist yet."

test "a notice says that a recipe is new, until its file has been saved" with scenarios {
  with_machine(() => {
    before = whole_disk()
    first = start_on("night.json")
    expect screen(first).contains(new_notice)
    expect_exit(first, "q", 0)
    expect whole_disk() == before

    second = start_on("night.json")
    expect screen(second).contains(new_notice)
    expect_exit(second, "sq", 0)

    expect not screen(start_on("night.json")).contains("new recipe")
  })
}

test "the notice of a new recipe goes at a move, a dialog or another notice" with scenarios {
  (keys, words) = each((down, "╭ ◆ Full scene"), ("?", "select a row"), ("s", "Saved."))
  with_machine(() => {
    process = start_on("night.json")
    press(process, keys, words)
    expect not screen(process).contains("new recipe")
  })
}

test "quitting asks about unsaved changes" with scenarios {
  (quit, (answer, scenes)) = (each("q", ctrl_c), each(("s", 7), ("n", 10)))
  with_machine(() => {
    process = start_on("r.json")
    set_scenes(process, 7)
    press(process, quit, "has unsaved changes")
    expect_exit(process, answer, 0)
    expect read_file("r.json") == with_scenes(scenes)
  })
}

test "of two engineers with the same file, the second to save is warned" with scenarios {
  with_machine(() => {
    (ann, bo) = (start_on("r.json"), start_on("r.json"))
    set_scenes(ann, 7)
    set_scenes(bo, 8)
    ann.type_text("s")
    bo.type_text("s")
    wait(1s)

    (winner, loser, won, lost) = if screen(ann).contains("Saved.") {
      (ann, bo, 7, 8)
    } else {
      (bo, ann, 8, 7)
    }

    expect screen(loser).contains("Something else has changed the file")
    expect read_file("r.json") == with_scenes(won)
    press(loser, "o", "Saved.")
    expect read_file("r.json") == with_scenes(lost)
    expect_exit(winner, "q", 0)
    expect_exit(loser, "q", 0)
  })
}

test "a save doesn't freeze the screen while someone else's is stuck halfway" with scenarios {
  operation = each(1..=30)
  with_machine(() => {
    ann = start_on("r.json")
    set_scenes(ann, 7)
    (_, during_pause) = sim.pause_at_file_operation(
      operation,
      1m,
      () => {
        ann.type_text("s")
        wait(2m)
      },
      _ => {
        bo = start_on("r.json")
        set_scenes(bo, 8)
        bo.type_text("s")
        expect becomes_true(
          10s,
          () => ["Saved.", "Not saved"].any(said => screen(bo).contains(said)),
        )
        bo
      },
    )

    if operation == 30 { expect during_pause is none }  // So no operation was left out.
    if during_pause is some(bo) {
      press(bo, "so", "Saved.")
      expect read_file("r.json") == with_scenes(8)
    }
  })
}

test "saving on the way out doesn't overwrite someone else's change either" with scenarios {
  with_machine(() => {
    process = start_on("r.json")
    set_scenes(process, 7)
    write_file("r.json", with_scenes(11))
    press(process, "qs", "Something else has changed the file")
    expect read_file("r.json") == with_scenes(11)

    expect_exit(process, "o", 0)
    expect read_file("r.json") == with_scenes(7)
  })
}

// A declaration and a name change no area and no cost.
test "any change counts as unsaved, and the file is left alone until it's saved" with scenarios {
  keys = each("d ", "{end}eAtlas\r", "{down}]", "{down}m")
  with_machine(() => {
    process = start_on("r.json")
    press(process, keys, "unsaved")
    press(process, ctrl_c, "has unsaved changes")
    expect read_file("r.json") == with_scenes(10)

    expect_exit(process, "s", 0)
    expect read_file("r.json") != with_scenes(10)
  })
}

test "a save that fails says so, doesn't quit, and can be tried again" with scenarios {
  with_machine(() => {
    process = start_on("r.json")
    set_scenes(process, 7)
    set_disk_fault(:full)
    press(process, "qs", "Not saved")
    expect read_file("r.json") == with_scenes(10)

    set_disk_fault(:ok)
    expect_exit(process, "s", 0)
    expect read_file("r.json") == with_scenes(7)
  })
}

test "whatever fails during a save, the file has the old recipe or the new one" with scenarios {
  with_machine(() => {
    process = start_on("r.json")
    set_scenes(process, 7)
    simulate(() => {
      process.type_text("s")
      wait(1s)
    })

    was_confirmed = screen(process).contains("Saved.")
    scenarios.power_loss()
    saved = read_file("r.json")
    expect saved == with_scenes(7) or (saved == with_scenes(10) and not was_confirmed)
  })
}

test "after SIGTERM, unsaved changes are printed and the file is left alone" with scenarios {
  with_machine(() => {
    process = start_on("r.json")
    set_scenes(process, 7)
    process.signal(:term)
    expect process.wait_for_exit(10s) is not none
    expect process.terminal_output().contains(`"scenes": 7`)
    expect read_file("r.json") == with_scenes(10)
  })
}

test "a limit is saved with a proposal, and is left out once it's 0" with scenarios {
  with_machine(() => {
    write_file("r.json", recipe_file.encode(samples.quarters()))
    first = start_on("r.json")
    press(first, "l6\ro", "Best possible")
    expect_exit(first, "\rsq", 0)
    saved = read_file("r.json") else panic("it was saved")
    expect saved.contains(`"storage_limit_mb": 6,`)

    second = start_on("r.json")
    expect screen(second).contains("over by 4.00 kB")
    expect_exit(second, "l0\rsq", 0)
    expect read_file("r.json") == saved.replace("  \"storage_limit_mb\": 6,\n", "")

    write_file("r.json", saved.replace(`_mb": 6`, `_mb": -1`))
    refused = run_command("r.json")
    expect refused.exit_code == 1 and refused.stderr.contains("isn't a valid recipe")
  })
}

test "a pin lasts through a proposal, a renaming and a save" with scenarios {
  with_machine(() => {
    write_file("r.json", recipe_file.encode(samples.coast()))
    first = start_on("r.json")
    press(first, "{end}*", "* ◆ Overview")
    press(first, "o", "359 Gpx   2.30 GB")
    expect ["2 products", "Harbor (", "Farmland ("].all(words => screen(first).contains(words))
    press(first, "\r{end}eBrowse\r", "* ◆ Browse")
    expect_exit(first, "sq", 0)

    saved = read_file("r.json") else panic("it was saved")
    expect saved.count("pinned") == 1 and saved.contains("\"Browse\",\n      \"pinned\": true,")
    second = start_on("r.json")
    press(second, end, "* ◆ Browse")
    expect ["│ ◆ Harbor", "│ ◆ Farmland"].all(row => screen(second).contains(row))
  })
}

// The names of the JSON fields that are indented that far, in their order.
fn fields_in(text: Str, indent: Size) -> List<Text> {
  start = " ".repeat(indent) + "\""
  text.lines().filter_map(line => "{(try line.strip_prefix(start)).cut('"').0}")
}

test "a saved file has its fields in a fixed order" with scenarios {
  with_machine(() => {
    write_file("r.json", recipe_file.encode(samples.coast()))
    process = start_on("r.json")
    press(process, "{end}*l2000\rd{down.repeat(4)}{right.repeat(3)} ", "safe to swap?")
    close_dialog(process, "safe to swap?")
    press(process, "o", "Best possible with 1 pin")
    expect_exit(process, "\rsq", 0)

    saved = read_file("r.json") else panic("it was saved")
    expect fields_in(saved, 2) == ["source", "storage_limit_mb", "safe_swaps", "products"]
    last_product = saved.split_text("\n    \{").last() else panic("it has products")
    expect fields_in(last_product, 6) == ["name", "pinned", "shared_steps", "steps"]
    expect last_product.contains(`"Overview"`) and last_product.contains(`"shared_steps": 1,`)
  })
}

// Saves, and expects the file to declare just these swaps. They're written with no spaces.
fn expect_saved_swaps(process: HostProcess, swaps: Str) {
  press(process, "s", "Saved.")
  saved = read_file("r.json") else panic("it was saved")
  expect saved.words().list().join("").contains(`"safe_swaps":` + swaps + ",")
}

test "a file's swaps are saved as they were written, until they're withdrawn" with scenarios {
  swaps = `[["smooth","crop"],["crop","smooth"],["shrink","crop"]]`
  with_machine(() => {
    write_file(
      "r.json",
      `{"source": {"width": 9, "height": 9, "bytes_per_pixel": 1, "scenes": 1}, "safe_swaps": `
        + swaps
        + `, "products": [{"name": "A", "steps": [{"smooth": 2}, `
        + `{"crop": {"x": 1, "y": 1, "width": 3, "height": 3}}]}]}`,
    )
    process = start_on("r.json")
    expect_saved_swaps(process, swaps)

    press(process, "d{right} ", "unsaved")
    close_dialog(process, "safe to swap?")
    press(process, "{down}{down}K", "smooth and crop aren't declared safe")
    expect_saved_swaps(process, `[["shrink","crop"]]`)

    press(process, "u", "unsaved")
    expect_saved_swaps(process, swaps)
  })
}

// Two products that nothing but a pin could tell apart. The second has these fields too.
fn twins(fields: Str) -> Text {
  `{"source": {"width": 9, "height": 9, "bytes_per_pixel": 1, "scenes": 1}, "products": [`
    + `{"name": "Port", "steps": []}, {"name": "Port", `
    + fields
    + `"steps": []}]}`
}

test "a pin goes with its own product, and not with its name or to a new one" with scenarios {
  with_machine(() => {
    write_file("r.json", twins(""))
    process = start_on("r.json")
    press(process, "{end}*[s", "Saved.")
    saved = read_file("r.json") else panic("it was saved")
    expect saved.split_text(`"Port"`).map(rest => rest.count("pinned")) == [0, 1, 0]
    expect saved.contains(`"pinned": true`)

    press(process, "nDock\r", "├ ◆ Dock")
    expect screen(process).contains("├ * ◆ Port") and screen(process).count("*") == 1
  })
}

test "a file's pin may be false, and any other value but true is refused" with scenarios {
  with_machine(() => {
    write_file("r.json", twins(`"pinned": false, `))
    process = start_on("r.json")
    expect not screen(process).contains("*") and not screen(process).contains("unsaved")
    expect_exit(process, "q", 0)

    write_file("r.json", twins(`"pinned": ` + each(`"yes"`, "null") + ", "))
    refused = run_command("r.json")
    expect refused.exit_code == 1 and refused.stderr.contains("isn't a valid recipe")
  })
}

const two_ports = """
  \{"source": \{"width": 1000, "height": 1000, "bytes_per_pixel": 1, "scenes": 1},
   "products": [
     \{"name": "A", "steps": [\{"calibrate": 105}]},
     \{"name": "Port", "steps": [\{"calibrate": 105}, \{"smooth": 2}]},
     \{"name": "Port", "steps": [\{"calibrate": 105}, \{"shrink": 2}]}]}
  """

test "a file with two products of one name is opened, rearranged and saved" with scenarios {
  with_machine(() => {
    write_file("r.json", two_ports)
    first = start_on("r.json")
    expect screen(first).contains("32.3 Mpx")
    press(first, "{down}m", "Port (product 2)")
    expect screen(first).contains("Port (product 3)")
    press(first, "{down}\r", "unsaved")
    expect_exit(first, "sq", 0)

    second = screen(start_on("r.json"))
    expect second.contains("31.3 Mpx") and second.count("◆ Port ") == 2
    expect second.lines()[4].starts_with("│ ├ ◆ A") and second.lines()[5].starts_with("│ └ Shrink")
  })
}

test "of two products with one name, one may keep it or take a free one" with scenarios {
  with_machine(() => {
    write_file("r.json", two_ports)
    process = start_on("r.json")
    press(process, "{end}e", "Tab moves on")
    process.type_text("Port\r")
    expect becomes_true(1s, () => not screen(process).contains("Tab moves on"))
    expect not screen(process).contains("unsaved")

    press(process, "eA\r", "Not changed: another product has that name.")
    press(process, "{backspace}Port small\r", "unsaved")
    press(process, "{home}{down}m", "│ Port small  ")
    expect screen(process).contains("│ Port  ") and not screen(process).contains("(product")
  })
}

test "a name in someone else's file can't send a command to my terminal" with scenarios {
  with_machine(() => {
    // U+009D begins a command, here one that sets the window's title.
    write_file("r.json", with_scenes(10).replace("Port", `\u009d0;Hello\u009c`))
    process = start_on("r.json")
    set_scenes(process, 7)
    expect_exit(process, "{ctrl_c}{ctrl_c}", 130)
    expect not process.terminal_output().contains("\u{9d}")
    expect process.terminal_output().contains(`"name": "\u009d0;Hello\u009c"`)
  })
}

test "Ctrl-C isn't a success" with scenarios {
  with_machine(() => expect_exit(start_on("r.json"), ctrl_c, 130))
}

// The keys that lead to a screen, and some words that it shows.
const screens: [(Str, Str)] = [
  ("", "A night of"),
  ("e", "Tab moves on"),
  ("a", "Add a step"),
  ("d", "Which steps are safe to swap?"),
  ("?", "select a row"),
  ("l", "Storage limit"),
  ("o", "Best possible"),
]

fn expect_printed_and_not_saved(process: HostProcess, scenes: recipe.SceneCount) {
  expect process.terminal_output().replace("\r\n", "\n").contains(with_scenes(scenes))
  expect read_file("r.json") == with_scenes(10)
}

test "on any screen, Ctrl-C asks about changes, and a second one prints them" with scenarios {
  (keys, words) = screens[each(0..screens.size)]
  with_machine(() => {
    process = start_on("r.json")
    set_scenes(process, 7)
    press(process, keys, words)
    press(process, ctrl_c, "has unsaved changes")
    expect_exit(process, ctrl_c, 130)
    expect_printed_and_not_saved(process, 7)
  })
}

test "on any screen, one Ctrl-C is enough if nothing has changed" with scenarios {
  (keys, words) = screens[each(0..screens.size)]
  with_machine(() => {
    process = start_on("r.json")
    press(process, keys, words)
    expect_exit(process, ctrl_c, 130)
    expect not process.terminal_output().contains(`"scenes"`)
  })
}

test "Ctrl-C ends the program however the question came up" with scenarios {
  keys = each("{ctrl_c}{ctrl_c}", "q{ctrl_c}")
  with_machine(() => {
    process = start_on("r.json")
    set_scenes(process, 7)
    expect_exit(process, keys, 130)
    expect_printed_and_not_saved(process, 7)
  })
}

test "Ctrl-C asks again once the question has been closed" with scenarios {
  with_machine(() => {
    process = start_on("r.json")
    set_scenes(process, 7)
    press(process, ctrl_c, "has unsaved changes")
    close_dialog(process, "has unsaved changes")
    press(process, ctrl_c, "has unsaved changes")
    expect_exit(process, "s", 0)
    expect read_file("r.json") == with_scenes(7)
  })
}

test "it says why it can't start" with scenarios {
  with_machine(() => {
    write_file("list.txt", "shopping list")
    not_a_recipe = run_command("list.txt")
    expect not_a_recipe.exit_code == 1 and not_a_recipe.stderr.contains("isn't a valid recipe")
    expect read_file("list.txt") == "shopping list"

    write_file("folder/r.json", "")
    unreadable = run_command("folder")
    expect unreadable.exit_code == 1 and unreadable.stderr.contains("folder")
    expect not unreadable.stderr.contains("terminal")

    no_terminal = run_command("r.json")
    expect no_terminal.exit_code == 1 and no_terminal.stderr.contains("can't use the terminal")
    expect run_command("").exit_code == 2
  })
}

// Every name on the machine, hidden or not, with what a file holds or where a link leads.
fn whole_disk() -> Map<Text, List<u8>> {
  main_host().run_function(() => {
    var found = Map<Text, List<u8>>()
    main_host().edit_disk(disk => { disk.ignores_modes = true })
    for entry in io.walk(".", _ => true) {
      found[entry.name] = match entry.stat.kind {
        :file => io.read(entry.path)
        :link => file_details.link_target(entry.path)
        else => List<u8>()
      }
    }

    main_host().edit_disk(disk => { disk.ignores_modes = false })
    found
  })
}

fn expect_cannot_create(file_name: Str, reason: Str) {
  before = whole_disk()
  process = start_command(file_name, has_terminal: true)
  expect process.wait_for_exit(1s) == 1
  expect process.stderr().contains("arranger: {file_name} can't be created: {reason}\n")
  expect not process.terminal_output().contains("\x1b") and whole_disk() == before
}

test "a recipe whose folder is missing is refused at the start, until the folder is made"
    with scenarios {
  with_machine(() => {
    expect_cannot_create("recipies/night.json", "no such file or folder")
    main_host().run_function(() => io.make_folders("recipies"))
    process = start_on("recipies/night.json")
    expect screen(process).contains("◆ Full scene")
    expect_exit(process, "q", 0)
  })
}

test "a link into a missing folder is refused at the start, and is left as it was" with scenarios {
  with_machine(() => {
    main_host().run_function(() => file_details.make_symlink("gone/night.json", "night.json"))
    expect_cannot_create("night.json", "access is denied")
  })
}

// Folders that may or may not be entered and written, and links that lead to them or to nothing.
fn make_obstacles() {
  main_host().run_function(() => {
    file_details.make_folder("open", 0o755)
    file_details.make_folder("read_only", 0o555)
    file_details.make_folder("shut", 0o000)
    for target in ["open", "read_only", "shut", "gone", "r.json"] {
      file_details.make_symlink(system.any_path(target), "./to_{target}")
      file_details.make_symlink(system.any_path("{target}/new.json"), "./into_{target}")
    }

    file_details.make_symlink("loop", "loop")
  })
}

fn can_be_saved(file_name: Str) -> Bool {
  main_host().run_function(() => {
    io.save(system.any_path(file_name), with_scenes(10)) catch _ { return false }
    true
  })
}

test "a new recipe opens just when it can be saved, and finding out leaves no trace"
    with scenarios {
  folder = each("open", "read_only", "shut", "gone", "r.json")
  file_name = each(
    "{folder}/new.json",
    "./{folder}/./new.json",
    "{folder}/../new.json",
    "{folder}/deeper/new.json",
    "{folder}/new.json/",
    "{folder}/{"n".repeat(256)}",
    "to_{folder}/new.json",
    "into_{folder}",
    "loop/{folder}",
  )
  is_full = each(false, true)
  with_machine(() => {
    make_obstacles()
    if is_full {
      main_host().edit_disk(disk => { disk.free_bytes = 0 })
    }

    before = whole_disk()
    process = start_command(file_name, has_terminal: true)
    if process.wait_for_exit(1s) is some(code) {
      expect code == 1 and process.stderr().contains("arranger: {file_name} can't be created: ")
      expect whole_disk() == before and not can_be_saved(file_name)
    } else {
      expect whole_disk() == before
      press(process, "s", "Saved.")
      expect_exit(process, "q", 0)
    }
  })
}

test "a file that exists opens even where it couldn't be saved" with scenarios {
  with_machine(() => {
    write_file("kept/r.json", with_scenes(7))
    main_host().run_function(() => file_details.chmod("kept", 0o555))
    process = start_on("kept/r.json")
    expect screen(process).contains("A night of 7 scenes")
    press(process, "s", "Not saved")
    expect_exit(process, "q", 0)
  })
}

test "a file that may not be read isn't taken for a missing one" with scenarios {
  with_machine(() => {
    main_host().run_function(() => file_details.chmod("r.json", 0o200))
    expect run_command("r.json").stderr == "arranger: \"r.json\": access is denied\n"
  })
}

test "a new recipe opens while someone else is creating its file, and spoils nothing"
    with scenarios {
  operation = each(1..=30)
  with_machine(() => {
    names = whole_disk().keys()
    ann = start_on("new.json")
    set_scenes(ann, 7)
    (_, during_pause) = sim.pause_at_file_operation(
      operation,
      1m,
      () => {
        ann.type_text("s")
        wait(2m)
      },
      _ => expect_exit(start_on("new.json"), "q", 0),
    )

    if operation == 30 { expect during_pause is none }  // So no operation was left out.
    expect screen(ann).contains("Saved.") and whole_disk().keys() == (names + ["new.json"]).sorted()
    expect screen(start_on("new.json")).contains("A night of 7 scenes")
  })
}

// A scene doesn't show the terminal's mode, so this runs main on plain fakes.
test "the terminal is put back after q, and after SIGTERM"
    with Env = FakeEnv { vars: Map(), arguments: ["new.json"] },
      Fs, Disk, FileInfo, FileControl = FakeDisk.new(),
      Log = FakeLog.new(),
      Signals = FakeSignals.new(),
      Stdin = FakeStdin { input: [], stays_open: true },
      Stdout, Console = FakeStdout.new(),
      Terminal = FakeTerminal.new() {
  run_as_written()  // If the key or the signal were lost, the program would rightly keep running.
  Stdin.after(1s, "q")
  expect main() == 0 and Terminal.mode is :normal

  Signals.after(1s, :term)
  _ = main()
  expect Terminal.mode is :normal and Signals.exit_signal == :term
}
