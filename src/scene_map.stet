// A small map of the scene that shows what one row receives, and how much of that it must read.
import extra/term_ui as ui
import extra/tui { Frame, Run, Style }
import ./area { Area, Span }
import ./plan { Stage }

const panel_columns = 34

table Shade | mark: Str | meaning: Str | style: Style {
  needed    | "█"       | "must read"  | Style { color: :cyan }
  spare     | "▒"       | "spare"      | Style { color: :yellow }
  outside   | "·"       | "cut off"    | Style { dim: true }
}

pub fn show(stage: Stage) {
  ui.panel("Scene", width: :fixed(panel_columns), () => {
    ui.canvas((edit frame) => draw(edit frame, stage))
    legend =
      Shade.all.map(shade => Run { text: "{shade.mark} {shade.meaning} ", style: shade.style })
    ui.styled_text(legend, wraps: false)
  })
}

fn draw(edit frame: Frame, stage: Stage) {
  // The scene keeps its shape, given that a cell is twice as tall as it's wide.
  grid = stage.grid
  columns = min(frame.columns, (2 * frame.rows * grid.width).ceil_div(grid.height))
  rows = min(frame.rows, (frame.columns * grid.height).ceil_div(2 * grid.width))
  for row in 0..rows {
    for column in 0..columns {
      cell = Area {
        x: cell_span(column, columns, grid.width),
        y: cell_span(row, rows, grid.height),
      }

      shade = shade_of(cell, stage)
      frame.put((frame.columns - columns) / 2 + column, row, shade.mark, shade.style)
    }
  }
}

// The pixels under one of `count` cells along a side.
fn cell_span(cell: Int, count: Int, side: Int) -> Span {
  Span { start: cell * side / count, end: ((cell + 1) * side).ceil_div(count) }
}

fn shade_of(cell: Area, stage: Stage) -> Shade {
  if cell.overlaps(stage.must_read) {
    :needed
  } else if cell.overlaps(stage.receives) {
    :spare
  } else {
    :outside
  }
}
