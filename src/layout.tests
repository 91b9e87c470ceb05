// What fits a window, and what happens in one that's too small.
import random
import extra/term_ui as ui
import ./app { App }
import ./keystrokes { Press, enter, escape }
import ./plays { after_two_trials, run_order, sample_app, winning_keys }
import ./printing { printed }
import ./screens {
  dialog_lines, expect_whole_list, has_line, level_rows, notebook_keys, screen_of, type_keys,
}
import ./words

test "every level fits in 80 by 24" {
  var app = App.new(each(Level.all), 5)
  screen = screen_of(edit app, "")
  for entry in app.game.puzzle.entries { expect screen.contains(words.spelling(entry.target)) }
  expect screen.contains("q quit") and not screen.contains("…")
}

test "the board is spaced out only if there's room for all of its blank rows" {
  (rows, blank_rows) = each((17, "13 14"), (18, "2 8 15"))
  var app = App.new(:lane, 42)
  lines = screen_of(edit app, "", (80, rows)).lines()
  numbers = List.filled_by(rows, at => at + 1).filter(number => lines[number - 1].is_blank())
  expect numbers.map(number => "{number}").join(" ") == blank_rows
  expect lines[rows - 1].contains("q quit")
}

test "the board is centered in a wide window" {
  (size, column) = each(((80, 17), 2), ((80, 18), 2), ((100, 18), 12))
  var app = App.new(:lane, 42)
  expect screen_of(edit app, "", size).starts_with(" ".repeat(column - 1) + "How the Slang")
}

test "a challenge needs the window that practice does, and names all of its keys there" {
  level = each(Level.all)
  rows = level_rows[Int(level)]
  var app = App.new(level, 5, :challenge)
  expect screen_of(edit app, "", (80, rows - 1)).contains("at least 80 by {rows}")

  screen = screen_of(edit app, "j ", (80, rows))
  for entry in app.game.puzzle.entries { expect screen.contains(printed(entry.target)) }
  expect screen.contains("Trials: 0") and not screen.contains("…")
  expect has_line(screen, "↑↓ move Space put down ←→ word r run b notes t tip n new ? help q quit")
  expect dialog_lines(screen_of(edit app, "b", (80, rows))).has(notebook_keys)
}

test "the list and a full notebook fit the shortest window, with their keys" {
  var app = after_two_trials()
  for order in ["A C B", "C A B", "C B A"] { _ = run_order(edit app, order) }
  notebook = dialog_lines(screen_of(edit app, "b", (80, 15)))
  expect notebook[0] == "0 A B C 0 of 5" and notebook[5..] == ["5 C B A 5 of 5", "", notebook_keys]

  list = screen_of(edit app, "{enter}n", (80, 15))
  expect_whole_list(list)
  expect dialog_lines(list).has("Next puzzle: challenge c switch")
}

test "a window that's too small says so, and takes no moves" {
  var app = sample_app()
  expect screen_of(edit app, winning_keys, each((79, 24), (80, 13))).contains("at least 80 by 14")
  expect app.game.step == 0
}

test "in a window that's too small, no other key does anything, even under a dialog" {
  var app = sample_app()
  _ = screen_of(edit app, each("jj", "jj ", "?", "nj"))
  before = copy app
  _ = screen_of(edit app, each(Press.all.map(press => press.bytes) + ["n", "?", escape]), (79, 24))
  expect app == before
}

test "in a window that's too small, a challenge's keys do nothing" {
  var app = after_two_trials()
  _ = screen_of(edit app, " k" + each("", "b", "n"))
  before = copy app
  _ = screen_of(edit app, each("r", "t", "b", "c", "k", enter, escape), each((79, 24), (80, 3)))
  expect app == before
}

test "whatever she presses between resizes, no key takes away a board that she could see" {
  set_time_limit(120s)
  var app = sample_app(), session = ui.Session.new((80, 14)), rng = random.new(each(0..5))
  keys = Press.all.map(press => press.bytes) + ["n", "n", "n", "?", escape, "{enter}y", " y"]
  for _ in 0..10 {
    session.resize((80, 14 + rng.below(11)))
    was_too_small = type_keys(edit session, edit app, "").contains("Please make the window")
    for _ in 0..30 {
      screen = type_keys(edit session, edit app, keys[rng.below(keys.size)])
      expect screen.contains("Please make the window") == was_too_small
    }
  }
}
