// Drives the view with no terminal and no file, for tests of the keys and the screen.
import extra/term_ui as ui
import extra/tui
import ../app { App }
import ../view
import ./keyboard { clear_line, drop_waiting, measure, next_target, take_back, up_arrow }
import ./samples { tin_gauge }

pub fn frame_after(edit app: App, keys: Str, size: (Int, Int) = (80, 24)) -> tui.Frame {
  var session = ui.Session.new(size)
  session.send_keys(keys)
  session.render((edit provider) => with ui.View = edit provider { view.show(edit app, "jar.txt") })
}

// Types the keys, and returns the text on the screen.
pub fn press(edit app: App, keys: Str, size: (Int, Int) = (80, 24)) -> Text {
  frame_after(edit app, keys, size).text()
}

pub fn screen_after(keys: Str) -> Text {
  var app = App {}
  press(edit app, keys)
}

pub fn draft_after(keys: Str) -> Text {
  var app = App {}
  _ = press(edit app, keys)
  app.draft
}

pub fn has_row(screen: Str, parts: [Str]) -> Bool {
  screen.lines().any(line => parts.all(part => line.contains(part)))
}

pub fn shorthands(app: App) -> List<Text> { app.pattern.rounds.map(round => round.shorthand()) }

// Generated tests choose among these.
pub const some_keys: List<Text> = [
  "\t",
  "\r",
  "\t\r",
  take_back,
  drop_waiting,
  next_target,
  measure(tin_gauge, "9 at 0, 4 at 2"),
  clear_line,
  up_arrow,
  "1",
  "6",
  "sc,",
  "inc,",
  "dec,",
]
