// The dialogs that open over the outline, and their keys.
import extra/term_ui as ui
import ./app { App }
import ./look

pub fn show(edit app: App) {
  match app.dialog else return {
    :merge(choice) => merge_dialog(edit app, choice)
  }
}

// A dialog that Escape closes, with its keys listed at the bottom.
fn frame(edit app: App, title: Str, contents: fn(edit App)) {
  ui.dialog(title, title, width: :fixed(66), gap: 1, () => {
    contents(edit app)
    if ui.is_pressed(:escape, help: "close") { app.dialog = none }
    ui.key_help()
  })
}

fn merge_dialog(edit app: App, choice: Size) {
  offers = app.current.merge_offers()
  frame(edit app, "Merge with the same step of…", (edit state) => {
    chosen = ui.list("offers", offers.size, choice, height: :at_most(8), at => {
      ui.label(state.night().recipe.branches[offers[at].branch].product.name)
    })

    state.dialog = :merge(chosen)

    if state.current.totals_after(:merge(offers[chosen])) is some(totals) {
      ui.styled_text(look.effect(state.night().workload.totals, totals))
    }

    if ui.is_pressed(:enter, help: "merge") { state.make(:merge(offers[chosen])) }
  })
}
