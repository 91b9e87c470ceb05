// The list of levels: choosing the next puzzle, and being refused one that the window can't show.
import extra/term_ui as ui
import ./app { App }
import ./generator { Level }
import ./keystrokes { down, enter, escape, send_keys, up }
import ./player { Player, expect_shows }
import ./plays { sample_app, sample_screen, winning_keys }
import ./screens { expect_whole_list, level_rows, render, screen_of, type_keys }

test "any level can be chosen, and leaving a puzzle doesn't count as solving it" {
  expect sample_screen("n{enter}").contains("Level 1: Lantern Lane, puzzle 2")
  expect sample_screen("n{down}jjk{enter}").contains("Level 3: Central Station, puzzle 2")
  expect not sample_screen("n{down}{enter}n").contains("✓ 1")
}

test "the last level and the last puzzle number are followed by another puzzle" {
  var app = App.new(:city, u32.max_value())
  expect screen_of(edit app, "ttttttttn{enter}").contains("Level 7: The Whole City, puzzle 0")
}

test "backing out of the levels keeps her work" {
  expect sample_screen("j jn{down}{escape}") == sample_screen("j j")
}

test "a level that's too tall is refused, and can be started once the window has grown" {
  var app = App.new(:docks, 82), session = ui.Session.new((80, 20))
  dealt = copy app.game.puzzle.dealt
  board_before = type_keys(edit session, edit app, "j j ")
  for keys in ["n{down}", enter, " "] {
    screen = type_keys(edit session, edit app, keys)
    expect screen.contains("New puzzle") and screen.contains("Level 5 needs a window of 80 by 22.")
  }

  expect type_keys(edit session, edit app, escape) == board_before
  expect app.seed == 82 and app.game.step == 2
  expect app.game.timeline == [dealt[1], dealt[0]] + dealt[2..]

  expect type_keys(edit session, edit app, "n{down}").contains("needs a window")
  session.resize((80, 22))
  grown = type_keys(edit session, edit app, "")
  expect grown.contains("New puzzle") and not grown.contains("needs a window")
  expect type_keys(edit session, edit app, "{enter}y").contains("Level 5: Theater Row, puzzle 83")
}

test "in the shortest window, a refusal keeps the whole list in sight and uses up no number" {
  var app = App.new(:lane, 42), session = ui.Session.new((80, 15))
  screen = type_keys(edit session, edit app, "n{down}")
  expect screen.contains("Level 2 needs a window of 80 by 17.")
  expect_whole_list(screen)
  expect type_keys(edit session, edit app, enter) == screen
  expect type_keys(edit session, edit app, "{up}{enter}")
    .contains("Level 1: Lantern Lane, puzzle 43")
}

fn keys_to_highlight(level: Level) -> Text { "n" + up.repeat(6) + down.repeat(Int(level)) }

// The screen and the state after she has chosen a level in a window of this many rows.
fn expect_started_if_it_fits(level: Level, rows: Int, before: App, after: App, screen: Str) {
  needed = level_rows[Int(level)]
  if rows >= needed {
    expect after.level == level and after.seed == before.seed + 1 and after.dialog is none
    expect_shows(screen, Player { puzzle: after.game.puzzle, rows: after.game.puzzle.dealt })
  } else {
    expect after == before
    expect screen.contains("Level {level.number()} needs a window of 80 by {needed}.")
    expect_whole_list(screen)
  }
}

test "in any window, a level that fits is started, and any other leaves her play as it was" {
  set_time_limit(120s)
  (level, rows) = (each(Level.all), each(14..=25))
  var app = sample_app(), session = ui.Session.new((80, rows))
  play_so_far = each("", "tlj j", winning_keys)
  list = type_keys(edit session, edit app, play_so_far + keys_to_highlight(level))
  before = copy app
  is_asked = play_so_far == "tlj j" and rows >= level_rows[Int(level)]
  screen = type_keys(edit session, edit app, each(enter, " ") + if is_asked { "y" } else { "" })
  expect_started_if_it_fits(level, rows, before, app, screen)
  expect list.contains("needs a window") == (rows < level_rows[Int(level)])
}

test "a level is judged by the window as it is at the key, even if that hasn't been drawn yet" {
  set_time_limit(120s)
  level = each(Level.all)
  var app = sample_app(), session = ui.Session.new((80, each(14, 40)))
  _ = type_keys(edit session, edit app, keys_to_highlight(level))
  before = copy app
  rows = level_rows[Int(level)] - each(0, 1)
  session.resize((each(80, 81), rows))
  send_keys(edit session, enter)
  screen = render(edit session, edit app).text()
  expect_started_if_it_fits(level, rows, before, app, screen)
}

test "c switches the kind of the next puzzle, and never of the one in play" {
  var app = App.new(:docks, 82), session = ui.Session.new((80, 20))
  board = type_keys(edit session, edit app, "c")
  refused = type_keys(edit session, edit app, "nc{down}{enter}")
  expect refused.contains("Level 5 needs a window") and refused.contains("Next puzzle: challenge")
  expect type_keys(edit session, edit app, escape) == board and not board.contains("Trials")
  expect type_keys(edit session, edit app, "n").contains("Next puzzle: practice")

  started = type_keys(edit session, edit app, each("c{enter}", "ccc ", "kcj{enter}"))
  expect started.contains("Level 4: The Docks, puzzle 83")
  expect started.contains("1 of 7") and started.contains("Trials: 0")
  expect type_keys(edit session, edit app, "n").contains("Next puzzle: challenge")

  var practice = App.new(:docks, 84)
  expect type_keys(edit session, edit app, "c{enter}") == screen_of(edit practice, "", (80, 20))
}
