// The instructions, and how a dialog fits its window.
import extra/term_ui as ui
import ./app { App }
import ./keystrokes { down, escape, send_keys, up }
import ./plays { sample_app, sample_screen }
import ./rude_spellings { rude_spellings }
import ./screens { dialog_lines, render, screen_of }

test "the instructions open at their start, and the board takes no moves behind them" {
  var app = sample_app()
  screen = screen_of(edit app, "?")
  expect screen.contains("two glossaries") and screen.contains("Press Space to play")
  expect screen_of(edit app, "jt").contains("Press Space to play")
  expect app.game.step == 0
  expect not sample_screen("?" + each(" ", "?", escape)).contains("How to play")
}

test "the instructions say how to start in the smallest window that level 1 asks for" {
  var app = App.new(:lane, 1)
  expect screen_of(edit app, "", (80, 14)).contains("at least 80 by 15")
  expect screen_of(edit app, "?", (80, 15)).contains("Press Space to play")
}

test "the instructions offer to scroll just when their end is out of sight" {
  screen = sample_screen("?", (80, each(14..=45)))
  expect screen.contains("scroll for more") == not screen.contains("practice and challenge.")
}

test "the instructions take 39 rows" {
  var app = App.new(:lane, 42)
  expect screen_of(edit app, "?", (80, 38)).contains(" How to play (↑↓ scroll for more) ─")
  expect screen_of(edit app, "", (80, 39)).contains(" How to play ─")
}

test "the instructions open on every key, and go on to explain chances and challenges" {
  expect sample_screen("?").contains(each("choose a new puzzle", "run your order", "the notebook"))
  expect dialog_lines(sample_screen("?")).has("w follow the next word that's marked wrong (✗)")

  whole = dialog_lines(sample_screen("?", (80, 60))).join(" ")
  for topic in ["+E-CDG means", "is one trial", "w does nothing", "★★★", "c switches"] {
    expect whole.contains(topic)
  }

  for rude in rude_spellings { expect not whole.contains(rude) }
}

test "in any window that's accepted, a dialog shows its way out, and the arrows reach all of it" {
  (opener, way_out) = each(("?", "Press Space to play, or q to quit"), ("n", "Esc back"))
  var app = sample_app(), session = ui.Session.new((each(80, 81, 132), each(14..=26)))
  whole = dialog_lines(screen_of(edit app, opener, (80, 60)))
  for key in each([down, up], ["j", "k"]) {
    var seen = Set<Text>()
    for _ in whole {
      screen = render(edit session, edit app).text()
      expect screen.contains(way_out)
      seen.extend(dialog_lines(screen))
      send_keys(edit session, key)
    }

    expect whole.all(line => line.is_empty() or seen.has(line))
  }
}
