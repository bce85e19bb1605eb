// What the screen shows, and what each key does.
import extra/term_ui as ui
import ./app { App }
import ./outline

// This runs again after every key, so it changes the state only inside a handler.
pub fn show(edit app: App) {
  app.selected = ui.list("outline", app.rows.size, app.selected, at => {
    ui.label(outline.guides(app.rows, at) + app.rows[at].item.title())
  })

  if ui.is_pressed(:char('q'), help: "quit") { ui.quit() }
  ui.key_help()
}
