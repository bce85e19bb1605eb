// The dialogs that open over the outline, and their keys.
import extra/term_ui as ui
import ./app { App, SaveRequest }
import ./form { Form }
import ./look
import ./proposal { Proposal, Reordered }
import ./recipe { Position, Recipe }
import ./step { Kind }

pub fn show(edit app: App) {
  match app.dialog else return {
    :merge(choice) => merge_dialog(edit app, choice)
    :swaps(choice) => swaps_dialog(edit app, choice)
    :kinds(position) => kinds_dialog(edit app, position)
    :form(form) => form_dialog(edit app, form)
    :proposal(title, proposal) => proposal_dialog(edit app, copy title, copy proposal)
    :help => help_dialog(edit app)
    :quit => quit_dialog(edit app)
    :overwrite(request) => overwrite_dialog(edit app, request)
  }
}

// A dialog that Escape closes, with its keys listed at the bottom.
fn frame(edit app: App, title: Str, contents: fn(edit App)) {
  ui.dialog(title, title, width: :fixed(70), gap: 1, () => {
    contents(edit app)
    if app.notice is some(:problem(text)) { ui.text(text, style: look.alarm) }
    if ui.is_pressed(:escape, help: "close") { app.close_dialog() }
    ui.key_help()
  })
}

fn merge_dialog(edit app: App, choice: Size) {
  offers = app.current.merge_offers()
  frame(edit app, "Merge with the same step of…", (edit state) => {
    chosen = ui.list("offers", offers.size, choice, height: :at_most(8), at => {
      product_label(state.night().recipe, offers[at].branch)
    })

    state.dialog = :merge(chosen)

    if state.current.totals_after(:merge(offers[chosen])) is some(totals) {
      ui.styled_text(look.effect(state.night().workload.totals, totals))
    }

    if ui.is_pressed(:enter, help: "merge") { state.make(:merge(offers[chosen])) }
  })
}

// A file may give several products one name, and then this follows the name to tell them apart.
fn position_note(recipe: Recipe, branch: Size) -> Text? {
  name = recipe.branches[branch].product.name
  if recipe.branches.count(other => other.product.name == name) == 1 { return none }
  " (product {branch + 1})"
}

// A long name is cut off before its position is.
fn product_label(recipe: Recipe, branch: Size) {
  name = recipe.branches[branch].product.name
  position = position_note(recipe, branch) else return ui.label(name)
  ui.with_size(height: :fixed(1), (columns, _) => ui.row(() => {
    ui.label(name, width: :at_most(max(columns - position.size, 0)))
    ui.label(position)
  }))
}

fn proposal_dialog(edit app: App, title: Str, proposal: Frozen<Proposal>) {
  frame(edit app, title, (edit state) => {
    recipe = state.night().recipe
    (now, next) = (state.night().workload.totals, proposal.version.night.workload.totals)
    ui.column(() => {
      look.totals_heading()
      look.totals_line("Now", now)
      look.totals_line("Proposed", next)
      look.change_line("Change", now, next)
      look.limit_lines(next, recipe.settings.storage_limit_mb)
    })

    count = proposal.reordered.size
    if count == 0 {
      ui.label("No product's steps would change order.")
    } else {
      ui.column(() => {
        ui.label(
          "The steps of {count.with_noun("product", "products")} would change order (↑ ↓ scroll):",
          style: look.muted,
        )
        ui.scroll_list(
          "reordered",
          count,
          height: :at_most(10),
          at => ui.text(new_order(recipe, proposal.reordered[at])),
        )
      })
    }

    if ui.is_pressed(:enter, help: "take it") { state.take_proposal(proposal.value) }
  })
}

// As in "Harbor (calibrate, crop, smooth)". A step's settings are given if its kind isn't enough.
fn new_order(recipe: Recipe, product: Reordered) -> Text {
  words = product.steps.map(step => {
    is_only_one = product.steps.count(other => other.kind() == step.kind()) == 1
    if is_only_one { "{step.kind().name}" } else { step.title().lower_ascii() }
  })

  name = recipe.branches[product.branch].product.name
  "{name}{position_note(recipe, product.branch) else ""} ({words.join(", ")})"
}

// A grid with a row and a column for each kind of step.
fn swaps_dialog(edit app: App, choice: Size) {
  kinds = Kind.all
  frame(edit app, "Which steps are safe to swap?", (edit state) => {
    var chosen = choice
    ui.row(() => {
      ui.column(width: :fixed(10), () => {
        ui.label("")
        for kind in kinds { ui.label(kind.title) }
      })

      ui.column(width: :fill, () => {
        ui.row(() => {
          for kind in kinds { ui.label(kind.title, align: :center, width: :fill) }
        })

        chosen = ui.grid(
          "pairs",
          kinds.size * kinds.size,
          choice,
          kinds.size,
          gap: 0,
          height: :fixed(kinds.size),
          at => {
            (a, b) = pair_at(at)
            ui.label(
              if state.night().recipe.is_safe_to_swap(a, b) { "safe" } else { "·" },
              align: :center,
            )
          },
        )
      })
    })

    if ui.is_pressed(:char(' '), help: "declare or withdraw") or ui.is_pressed(:enter) {
      (a, b) = pair_at(chosen)
      state.make(:toggle_swap(a, b))
    }

    state.dialog = :swaps(chosen)
  })
}

fn pair_at(cell: Size) -> (Kind, Kind) {
  (Kind.all[cell / Kind.all.size], Kind.all[cell % Kind.all.size])
}

fn kinds_dialog(edit app: App, position: Position) {
  frame(edit app, "Add a step", (edit state) => ui.column(() => {
    for index, kind in Kind.all {
      key = Char(u8('1' + index))
      ui.label("{key}  {kind.title.pad_end(11)}{kind.summary}")
      if ui.is_pressed(:char(key)) { state.start_step(position, kind) }
    }
  }))
}

fn form_dialog(edit app: App, take form: Form) {
  frame(edit app, form.title(), (edit state) => {
    var is_submitted = false
    ui.column(() => {
      for edit entry in form.entries {
        ui.row(() => {
          ui.label(entry.field.title, width: :fixed(18))
          if ui.text_input(entry.field.name, edit entry.typed, placeholder: entry.initial) {
            is_submitted = true
          }
        })
      }
    })

    ui.label("Type over a value, or leave it. Tab moves on, and Enter applies.", style: look.muted)
    state.dialog = :form(form)
    if is_submitted { state.submit(form) }
  })
}

fn quit_dialog(edit app: App) {
  frame(edit app, "The recipe has unsaved changes", (edit state) => {
    if ui.is_pressed(:char('s'), help: "save and quit") {
      state.save_request = SaveRequest { then_quits: true }
    }

    if ui.is_pressed(:char('n'), help: "quit without saving") { ui.quit() }
  })
}

fn overwrite_dialog(edit app: App, request: SaveRequest) {
  frame(edit app, "Not saved", (edit state) => {
    ui.text("Something else has changed the file since this program last read or saved it.")
    if ui.is_pressed(:char('o'), help: "overwrite it") {
      state.save_request = SaveRequest { ..request, overwrites: true }
    }
  })
}

const key_guide: [(Str, Str)] = [
  ("↑ ↓", "select a row"),
  ("K J", "move the step up or down (also Shift with ↑ ↓)"),
  ("d", "declare which steps are safe to swap"),
  ("m", "merge a step marked ≡ with its match, to share it"),
  ("p", "unshare: give this branch its own copy of the step above"),
  ("[ ]", "run this branch earlier or later"),
  ("o", "propose the best arrangement that fits the limit"),
  ("*", "pin or unpin a product, so o leaves its steps in order"),
  ("l", "set a limit on the peak storage"),
  ("a i", "add a step below this row, or insert one above it"),
  ("n", "start a new product from this row"),
  ("e", "edit the source, a step or a product's name"),
  ("x", "remove a step or a product"),
  ("u r", "undo, redo"),
  ("s q", "save, quit"),
]

fn help_dialog(edit app: App) {
  frame(edit app, "Keys", (edit _state) => {
    ui.column(() => {
      for (keys, meaning) in key_guide { ui.label(keys.pad_end(6) + meaning) }
    })

    ui.text(
      "Yellow marks a row that receives more than it must read, does a quarter or more of the work, or holds the peak storage.",
      style: look.muted,
    )
  })
}
