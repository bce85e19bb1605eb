// A Session runs the view with no terminal.
import ./samples { coast }

const down = "\x1b[B"

test "the arrows move through the outline" {
  var app = App.new(coast()), session = ui.Session.new((80, 24))
  session.send_keys(down + down)
  frame = session.render((edit provider) => with ui.View = edit provider { show(edit app) })
  expect ui.highlighted_text(frame).contains("Smooth radius 2")
}
