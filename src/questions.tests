// The questions that come before a key that would cost her something.
import extra/term_ui as ui
import ./app { App }
import ./screens { escape, has_line, order_on, render, type_keys }

fn is_asking(screen: Str) -> Bool { screen.contains("Press y to go ahead") }

test "q quits at once from a puzzle that's just dealt" {
  var app = App.new(:docks, 83, :challenge), session = ui.Session.new((80, 24))
  _ = type_keys(edit session, edit app, "q")
  expect session.has_quit()
}

test "q asks before it throws away a puzzle that's under way" {
  var app = App.new(:docks, 83, :challenge), session = ui.Session.new((80, 24))
  expect is_asking(type_keys(edit session, edit app, "j jq")) and not session.has_quit()

  board = type_keys(edit session, edit app, "q")
  expect not is_asking(board) and board.contains("↕ A") and app.game.step == 2
  expect has_line(board, "Trials: 0")

  expect is_asking(type_keys(edit session, edit app, "rbq"))
  notebook = type_keys(edit session, edit app, escape)
  expect not is_asking(notebook) and notebook.contains("Notebook") and not session.has_quit()

  _ = type_keys(edit session, edit app, "qy")
  expect session.has_quit()
}

test "the list of levels asks before it replaces a puzzle that's under way" {
  var app = App.new(:docks, 83, :challenge), session = ui.Session.new((80, 24))
  expect is_asking(type_keys(edit session, edit app, "j jrn\r"))
  expect not is_asking(type_keys(edit session, edit app, "\r"))
  expect ui.highlighted_text(render(edit session, edit app)).contains("4  The Docks")

  board = type_keys(edit session, edit app, escape)
  expect board.contains("puzzle 83") and board.contains("Trials: 1")

  next = type_keys(edit session, edit app, "n y")
  expect next.contains("Level 4: The Docks, puzzle 84") and next.contains("Trials: 0")
  expect not is_asking(next)
}

test "a puzzle that she has won is left with no question, but q asks about its tick" {
  var app = App.new(:lane, 42), session = ui.Session.new((80, 24))
  expect order_on(type_keys(edit session, edit app, "j j j ")) == "B C A"

  next = type_keys(edit session, edit app, "n\r")
  expect next.contains("puzzle 43") and not is_asking(next)
  expect is_asking(type_keys(edit session, edit app, "q")) and not session.has_quit()
}
