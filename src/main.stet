// arranger FILE
//
// Arranges image processing steps in a tree, on the terminal, and saves the recipe in FILE.
import cli
import io
import screen_io { ScreenIo }
import system
import terminal
import extra/term_ui as ui
import ./app { App }
import ./change { Refused }
import ./recipe_file { CannotCreate, ChangedElsewhere, RecipeFile }
import ./view

// Arranges the steps that turn satellite scenes into products. FILE holds the recipe, and needn't
// exist yet.
data Options { file: cli.File }

Options is cli.Cli { file as "FILE" }

// How long the program has to finish after a signal such as SIGTERM.
const time_to_stop = 5s

type State { app: App, file: RecipeFile }

fn save_if_asked(edit state: State) {
  request = state.app.save_request.take() else return
  state.file.save(state.app.night().recipe, request.overwrites) catch e {
    match e {
      ChangedElsewhere(_) => state.app.open(:overwrite(request))
      io.Error(problem) => state.app.notice = :problem("Not saved: {problem}")
    }

    return
  }

  state.app.mark_saved()
  if request.then_quits { ui.quit() }
}

// Takes over the terminal, runs the view until it ends, and then puts the terminal back.
fn run_on_screen(edit state: State, file_name: Str) -> ui.Ending {
  (ending, received) = terminal.full_screen(time_to_stop, screen => with ScreenIo = screen.io() {
    ui.run(edit state, (edit draft, edit provider) => with ui.View = edit provider {
      view.show(edit draft.app, file_name)
      save_if_asked(edit draft)
    })
  })

  // If a signal stopped the program, it exits by that signal once main has returned.
  if received is some(signal) { Signals.exit_with_signal(signal) }
  ending
}

fn main() -> u8 {
  claim never uses files except [recipe_file.open, recipe_file.RecipeFile.save]

  options = cli.read<Options>("arranger") catch e { return cli.report(e) }
  path = options.file.path()
  (file, night) = recipe_file.open(path) catch e {
    return match e {
      io.Error(problem) => io.report(1, "arranger: {problem}")
      CannotCreate(problem) => io.report(
        1,
        "arranger: {system.unquoted_line(options.file.text())} can't be created: {problem.reason}",
      )
      Refused(refused) => io.report(
        1,
        "arranger: that file isn't a valid recipe: {system.unquoted_line(refused.reason)}",
      )
    }
  }

  var state = State { app: App.new(night), file }
  if state.file.is_new() {
    state.app.notice = :news("This is a new recipe. Its file doesn't exist yet.")
  }

  ending = run_on_screen(edit state, "{path.display()}") catch e {
    return io.report(1, "arranger: can't use the terminal: {e}")
  }

  if ending is :quit { return 0 }

  // The changes may only have been an experiment, so they don't replace the file unasked.
  if state.app.has_unsaved_changes() {
    Console.print(recipe_file.encode(state.app.night().recipe))
    Log.line("arranger: the recipe wasn't saved, so it's printed above")
  }

  130  // as a shell reports Ctrl-C
}
