// What the screen shows, and what each key does.
import extra/term_ui as ui
import extra/tui { Run, Style }
import ./amounts
import ./app { App, Notice, SaveRequest }
import ./area { Area }
import ./dialogs
import ./look { muted, strong }
import ./night { Night }
import ./outline { Item }
import ./recipe { Place }
import ./scene_map
import ./workload { Totals }

// The map is left out of a narrower screen.
const columns_for_map = 110

// A panel's border takes a column on each side.
const totals_panel_width = look.table_width + 2

table Column | title: Str  | align: ui.Align {
  step       | "Step"      | :left
  must_read  | "Must read" | :right
  receives   | "Receives"  | :right
  work       | "Work"      | :right
  storage    | "Storage"   | :right
}

fn Column.width(self, night: Night) -> ui.Length {
  match self {
    :step => :fill
    // No area is larger than the scene that the source receives.
    :must_read | :receives => :fixed(max(size_text(night.stages[0].receives).char_count(), 11))
    :work => :fixed(9)
    :storage => :fixed(8)
  }
}

// This runs again after every key, so it changes the state only inside a handler.
pub fn show(edit app: App, file_name: Str) {
  title_line(app, file_name)
  ui.with_size((columns, _) => ui.row(height: :fill, gap: 1, () => {
    outline_table(edit app)
    if columns >= columns_for_map { scene_map.show(app.stage()) }
  }))

  ui.row(height: :fixed(10), () => {
    selection_panel(app)
    totals_panel(app)
  })

  notice_line(if app.dialog is none { app.notice } else { none })
  ui.key_help()
  handle_keys(edit app)
  dialogs.show(edit app)
}

fn handle_keys(edit app: App) {
  if ui.is_pressed(:char('?'), help: "keys") { app.open(:help) }
  if ui.is_pressed(:char('K'), help: "up") or ui.is_pressed(:up, mods: :shift) {
    app.make(:move_up)
  }

  if ui.is_pressed(:char('J'), help: "down") or ui.is_pressed(:down, mods: :shift) {
    app.make(:move_down)
  }

  if ui.is_pressed(:char('d'), help: "declare") { app.open(:swaps(0)) }
  if ui.is_pressed(:char('m'), help: "merge") { app.merge() }
  if ui.is_pressed(:char('p')) { app.make(:unshare) }
  if ui.is_pressed(:char('[')) { app.make(:run_earlier) }
  if ui.is_pressed(:char(']')) { app.make(:run_later) }
  if ui.is_pressed(:char('o')) { app.propose() }
  if ui.is_pressed(:char('*')) { app.make(:toggle_pin) }
  if ui.is_pressed(:char('l')) { app.edit_limit() }
  if ui.is_pressed(:char('a'), help: "add") { app.open(:kinds(:below)) }
  if ui.is_pressed(:char('i')) { app.open(:kinds(:above)) }
  if ui.is_pressed(:char('n')) { app.start_product() }
  if ui.is_pressed(:char('e')) or ui.is_pressed(:enter) { app.edit_row() }
  if ui.is_pressed(:char('x')) or ui.is_pressed(:delete) { app.remove_row() }
  if ui.is_pressed(:char('u')) { app.undo() }
  if ui.is_pressed(:char('r')) { app.redo() }
  if ui.is_pressed(:char('s'), help: "save") { app.save_request = SaveRequest {} }
  if ui.is_pressed(:char('q'), help: "quit") {
    if app.has_unsaved_changes() { app.open(:quit) } else { ui.quit() }
  }

  ask_at_ctrl_c(edit app)
}

// Ctrl-C is intercepted, since a shortcut doesn't work under a dialog. Once the question is on the
// screen, the key is passed on, and so it ends the program.
fn ask_at_ctrl_c(edit app: App) {
  ui.intercept_keys(event => {
    asks = event is :key(:char('c'), :ctrl)
      and app.has_unsaved_changes()
      and app.dialog is not some(:quit)
    if asks { app.open(:quit) }
    asks
  })
}

fn title_line(app: App, file_name: Str) {
  ui.row(gap: 1, () => {
    ui.label("Imagery Step Arranger", style: Style { color: :cyan, bold: true })
    ui.label(file_name, align: :right, width: :fill)
    if app.has_unsaved_changes() { ui.label("unsaved", style: Style { color: :yellow }) }
  })
}

fn outline_table(edit app: App) {
  headings = Column.all.map(column => ui.TableColumn {
    title: column.title,
    width: column.width(app.night()),
    align: column.align,
  })

  selected = ui.table_list(
    "outline",
    headings,
    app.night().stages.size,
    app.current.selected,
    (at, position) => {
      column = Column.all[position]
      ui.styled_text(cell(app.night(), at, column), wraps: false, align: column.align)
    },
  )
  app.select(selected)
}

fn cell(night: Night, at: Size, column: Column) -> List<Run> {
  stage = night.stages[at]
  cost = night.workload.costs[at]
  totals = night.workload.totals
  match column {
    :step => [
      Run { text: outline.guides(night.rows, at), style: muted },
      merge_mark(night, stage.row.place),
      pin_mark(night, stage.row.place),
      Run { text: stage.row.item.title(), style: item_style(stage.row.item) },
    ]
    :must_read => [Run { text: size_text(stage.must_read) }]
    :receives => [flagged(size_text(stage.receives), stage.receives != stage.must_read)]
    :work => [flagged(amounts.pixels(cost.work), cost.work * 4 >= totals.work)]
    :storage => [flagged(amounts.bytes(cost.storage), cost.storage == totals.peak_storage)]
  }
}

fn merge_mark(night: Night, place: Place) -> Run {
  has_offer = not night.recipe.merge_offers(place).is_empty()
  Run { text: if has_offer { "≡ " } else { "" }, style: Style { color: :magenta, bold: true } }
}

// It goes before the name, which may be cut off.
fn pin_mark(night: Night, place: Place) -> Run {
  is_pinned =
    night.recipe.is_product(place) and night.recipe.branches[place.branch].product.is_pinned
  Run { text: if is_pinned { "* " } else { "" }, style: Style { color: :cyan, bold: true } }
}

// Draws the eye to where there's something to gain.
fn flagged(take text: Text, is_flagged: Bool) -> Run {
  Run { text, style: Style { color: if is_flagged { :yellow } else { :usual } } }
}

fn item_style(item: Item) -> Style {
  match item {
    :source => strong
    :step(_) => Style {}
    :product(_) => Style { color: :green, bold: true }
  }
}

fn size_text(area: Area) -> Text { "{area.x.size()}×{area.y.size()}" }

fn area_text(area: Area) -> Text { "{size_text(area)} at {area.x.start},{area.y.start}" }

fn selection_panel(app: App) {
  stage = app.stage()
  needed = amounts.percent(stage.must_read.pixels(), stage.receives.pixels())
  ui.panel(stage.row.item.title(), width: :fill, () => {
    fact("Must read", area_text(stage.must_read))
    fact("Receives", area_text(stage.receives))
    fact("Needs", "{needed} of that")
    fact("Gives", area_text(stage.gives))
    for preview in app.previews {
      title = Run { text: preview.title.pad_end(10), style: Style { color: :cyan } }
      ui.styled_text(
        [title] + look.effect(app.night().workload.totals, preview.totals),
        wraps: false,
      )
    }
  })
}

fn fact(name: Str, take value: Text) {
  ui.styled_text([Run { text: name.pad_end(10), style: muted }, Run { text: value }], wraps: false)
}

fn totals_panel(app: App) {
  totals = app.night().workload.totals
  settings = app.night().recipe.settings
  title = "A night of {settings.source.scenes.with_noun("scene", "scenes")}"
  ui.panel(title, width: :fixed(totals_panel_width), () => {
    look.totals_heading()
    look.totals_line("Now", totals)
    look.limit_lines(totals, settings.storage_limit_mb)
    if app.totals_before_last_change() is some(before) {
      look.change_line("Last change", before, totals)
    }

    if app.has_unsaved_changes() {
      look.change_line("Since saved", app.saved.workload.totals, totals)
    }

    ui.spacer()
    fact("Products", "{amounts.bytes(totals.delivered)} in all")
  })
}

fn notice_line(notice: Notice?) {
  match notice {
    some(:news(text)) => ui.text(text, style: Style { color: :cyan })
    some(:problem(text)) => ui.text(text, style: look.alarm)
    none => ui.label("")
  }
}
