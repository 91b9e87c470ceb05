// Types keys and reads the screen, for the tests. A Session runs the view with no terminal.
import extra/term_ui as ui
import extra/tui
import ./app { App }
import ./game { Game }
import ./generator { Level }
import ./keystrokes { send_keys }
import ./view

pub const not_tried = "Not tried yet. Press r to run this order."
pub const notebook_keys = "↑↓ choose Enter bring back Esc close q quit"

pub fn render(edit session: ui.Session, edit app: App) -> tui.Frame {
  session.render((edit provider) => with ui.View = edit provider { view.show(edit app) })
}

// Returns the text on the screen after these keys are typed.
pub fn type_keys(edit session: ui.Session, edit app: App, keys: Str) -> Text {
  _ = render(edit session, edit app)
  send_keys(edit session, keys)
  render(edit session, edit app).text()
}

// Types the keys in a new window, so a dialog doesn't remember how far it was scrolled.
pub fn frame_of(edit app: App, keys: Str, size: (Int, Int) = (80, 24)) -> tui.Frame {
  var session = ui.Session.new(size)
  _ = render(edit session, edit app)
  send_keys(edit session, keys)
  render(edit session, edit app)
}

pub fn screen_of(edit app: App, keys: Str, size: (Int, Int) = (80, 24)) -> Text {
  frame_of(edit app, keys, size).text()
}

// Tells whether a line of the screen has just these words, however they're spaced.
pub fn has_line(screen: Str, line: Str) -> Bool {
  screen.lines().any(shown => shown.words().list().join(" ") == line)
}

fn timeline_row(screen: Str) -> Size {
  screen.lines().find_where(line => line.contains("Earlier glossary")) else panic("no timeline")
}

fn glossary_heading_row(screen: Str) -> Size {
  screen.lines().find_where(line => line.contains("Ends up as")) else panic("no glossary")
}

// The timeline's lines on the screen, from the earlier glossary on.
pub fn timeline_lines(screen: Str) -> List<Str> {
  lines = screen.lines()[timeline_row(screen)..glossary_heading_row(screen)]
  last = lines.find_last_where(line => not line.is_blank()) else panic("it has its first line")
  lines[..last + 1]
}

// The screen's lines from the glossary's first word on.
pub fn lines_from_glossary(screen: Str) -> List<Str> {
  screen.lines()[glossary_heading_row(screen) + 1..]
}

// All of the screen that's below the timeline, with its colors. A dialog may cover the glossary's
// heading, so this counts the timeline's rows.
pub fn below_timeline(frame: tui.Frame, game: Game) -> List<List<tui.Run>> {
  frame.runs()[timeline_row(frame.text()) + 1 + game.timeline.size..]
}

// The order on the screen, with a tip's marks, as in "C✓ A lift B".
pub fn order_on(screen: Str) -> Text {
  timeline_lines(screen)[1..]
    .map(line => {
      letter = line.words().first_where(word => word is not "▸" | "↕") else panic("it isn't blank")
      if letter.starts_with("*") { line.split('\'').list()[1] } else { letter }
    })
    .join(" ")
}

// The words inside the dialog's box, without its border or a scroll bar.
pub fn dialog_lines(screen: Str) -> List<Text> {
  rows = screen.lines().map(line => line.char_list())
  top = rows.find_where(row => row.has('╭')) else panic("no dialog")
  bottom = rows.find_where(row => row.has('╰')) else panic("the dialog has no end")
  left = rows[top].find('╭') else panic("it was just found")
  right = rows[top].find('╮') else panic("the dialog is too wide")
  rows[top + 1..bottom].map(row => {
    text = row[left + 1..right].filter(cell => cell is not '│' | '┃').map(cell => "{cell}").join("")
    text.words().list().join(" ")
  })
}

pub fn expect_whole_list(screen: Str) {
  for level in Level.all { expect screen.contains("{level.number()}  {level.title}") }
  expect screen.contains("↑↓ choose  Enter start  Esc back to this puzzle")
}

// The rows that levels 1 to 7 need, as README.md gives them.
pub const level_rows = [15, 17, 18, 20, 22, 23, 24]
