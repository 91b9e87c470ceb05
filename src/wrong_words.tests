// The w key, which follows the next word that ends up wrong.
// Presses w this many times, and returns the word that the screen follows after each.
import ./app { App }
import ./keystrokes { down, escape, right }
import ./plays { run_order }
import ./screens { not_tried, order_on, screen_of }

fn followed_by_w(edit app: App, presses: Size) -> List<Text> {
  List.filled_by(presses, _ => {
    screen = screen_of(edit app, "w")
    rest = screen.cut_text("Following '").1 else panic("no word is followed")
    copy rest.cut('\'').0
  })
}

test "w skips the right words, goes around, and counts a late word that hasn't joined" {
  var app = App.new(:docks, 83)
  opening = screen_of(edit app, "")
  expect opening.contains("Following 'boat'") and app.game.step == 0
  expect opening.lines().any(line => line.contains("lift") and line.contains("(not yet)"))
  expect followed_by_w(edit app, 6) == ["bridge", "dance", "moon", "river", "lift", "boat"]
  expect screen_of(edit app, "") == opening
}

test "w finds the only wrong word at any step, and stays on it" {
  var app = App.new(:docks, 83)
  screen = screen_of(edit app, "Gk kkk Gk kk g" + "j".repeat(each(0..=6)))
  expect app.game.timeline == [0, 4, 3, 1, 2, 5].map(at => app.game.puzzle.dealt[at])
  expect screen.contains("6 of 7") and screen.contains("Following 'boat'")
  expect followed_by_w(edit app, 2) == ["lift", "lift"]
}

test "w leaves a row held, and stays on its word once none is wrong" {
  var app = App.new(:lane, 42)
  expect screen_of(edit app, right.repeat(2) + "j ").contains("Following 'shoes'")
  expect followed_by_w(edit app, 1) == ["trouble"] and screen_of(edit app, "").contains("↕ A")

  expect screen_of(edit app, down).contains("Solved unaided!")
  expect app.game.timeline == [1, 0, 2].map(at => app.game.puzzle.dealt[at])
  expect followed_by_w(edit app, 1) == ["trouble"]
}

test "in a challenge, w follows the wrong words of a tried order, and costs no trial or star" {
  var app = App.new(:lane, 291, :challenge)
  tried = run_order(edit app, "B C A")
  expect tried.contains("3 of 5") and tried.contains("Following 'friend'")
  expect followed_by_w(edit app, 3) == ["gossip", "luck", "gossip"]
  expect screen_of(edit app, "").contains("Trials: 1")
  expect run_order(edit app, "C B A").contains("Solved in 2 trials! ★★ Press n")
}

test "w skips a late word that's right, and follows one that's wrong, in the largest puzzle" {
  var app = App.new(:city, u32.max_value(), :challenge)
  expect run_order(edit app, "A B D E F G scooter tram C").contains("1 of 8")
  expect screen_of(edit app, "hhh").contains("Following 'song'")
  expect followed_by_w(edit app, 2) == ["tram", "alley"]
}

test "w gives away nothing about an untried order, right or wrong, whichever word is followed" {
  var app = App.new(:lane, 291, :challenge)

  // These reach every order but the deal: with a row held, with none, and by tips.
  screen = screen_of(edit app, each("j j", "j jj ", "G k ", "ty", "tyt") + "l".repeat(each(0..5)))
  before = copy app
  expect screen.contains(not_tried)
  expect screen_of(edit app, "w") == screen and app == before
}

test "after a win, w works in an order that was never run" {
  var app = App.new(:docks, 83, :challenge)
  _ = run_order(edit app, "A E D lift B C")
  expect order_on(screen_of(edit app, "gjjjj G")) == "A E D B C lift"
  expect followed_by_w(edit app, 1) == ["lift"]
}

test "w does nothing behind a dialog, or in a window that's too small" {
  var app = App.new(:docks, 83, :challenge)
  before = copy app
  screen = screen_of(edit app, each("b", "n", "?") + "w{escape}")
  expect screen.contains("Following 'boat'") and screen.contains("Trials: 0") and app == before

  _ = screen_of(edit app, "w", each((79, 24), (80, 19)))
  expect app == before
}
