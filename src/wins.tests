// How a win is announced, and the tick, the stars and the next level that it earns.
import extra/term_ui as ui
import ./app { App }
import ./game { Game }
import ./keystrokes { down, enter, escape, send_keys }
import ./plays { arrange, run_order, sample_app, sample_screen, winning_keys }
import ./screens { dialog_lines, order_on, render, screen_of, type_keys }

test "a winning order is announced" {
  expect not sample_screen("j jj").contains("Solved")
  expect sample_screen(winning_keys).contains("Solved unaided!")
  expect sample_screen(winning_keys).count("✓") == 3
}

test "a win is announced only while its order wins" {
  expect sample_screen(winning_keys + "gjl").contains("Solved")
  expect not sample_screen(winning_keys + " k").contains("Solved")
}

test "a tip after a win is counted in practice, but not in a challenge" {
  var practice = App.new(:lane, 42), challenge = App.new(:lane, 42, :challenge)
  expect screen_of(edit practice, "j j").contains("Solved unaided!")
  expect order_on(screen_of(edit practice, " j ")) == "B C A"
  expect screen_of(edit practice, "t").contains("Solved with 1 tip!")

  tipped = screen_of(edit challenge, "j jr j t")
  expect order_on(tipped) == "B✓ A✓ C" and not tipped.contains("╭")
  expect tipped.contains("Solved in 1 trial! ★★★")
}

fn expect_win_just_when_all_ticked(screen: Str, game: Game) {
  if game.is_untried() {
    expect screen.contains("Not tried yet.")
    expect not screen.contains("Solved") and not screen.contains("✗")
  } else {
    expect screen.contains("Solved") == not screen.contains("✗")
  }
}

test "after any keys, the win is announced just when every word is ticked" (choices: List<u8>) {
  var app = sample_app(), session = ui.Session.new((80, 24))
  _ = render(edit session, edit app)
  for choice in choices.first_items(40) {
    events = session.active_events()
    session.send_event(events[choice % events.size])
    screen = render(edit session, edit app).text()
    if app.dialog is none and app.question is none {
      expect_win_just_when_all_ticked(screen, app.game)
    }
  }
}

test "keys can lead from practice to an untried order, which has neither a cross nor a win" {
  var app = sample_app()
  screen = screen_of(edit app, "nc{enter}{down} {down}")
  expect app.game.is_untried()
  expect_win_just_when_all_ticked(screen, app.game)
}

test "a win offers the next level, and is remembered" {
  expect sample_screen(winning_keys + "n{enter}").contains("Level 2: Fish Market, puzzle 2")
  screen = sample_screen(winning_keys + each("n", "n{enter}n", "n{enter}n{enter}n"))
  expect screen.contains("✓ 1  Lantern Lane") and not screen.contains("✓ 2")
}

test "a win in practice keeps its tick while she explores, but not its offer of the next level" {
  (start, to_win, to_explore, matching) = each(
    (App.new(:lane, 42), "j j", "gjj j ", "1 of 5"),
    (App.new(:lane, 42), "t", "gjj j ", "1 of 5"),
    (sample_app(), winning_keys, " k", "2 of 3"),
  )
  var app = copy start, session = ui.Session.new((80, 24))
  expect type_keys(edit session, edit app, to_win).contains("Solved")
  expect type_keys(edit session, edit app, to_explore).contains(matching)

  list = type_keys(edit session, edit app, "n")
  expect dialog_lines(list).has("✓ 1 Lantern Lane 3 cards")
  expect ui.highlighted_text(render(edit session, edit app)).contains("✓ 1  Lantern Lane")

  next = type_keys(edit session, edit app, enter)
  expect next.contains("Level 1: Lantern Lane, puzzle {start.seed + 1}")
  expect dialog_lines(type_keys(edit session, edit app, "n")).has("✓ 1 Lantern Lane 3 cards")
}

// The line that the list of levels opens on. She then goes back to her puzzle.
fn offered_level(edit app: App) -> Text {
  var session = ui.Session.new((80, 24))
  send_keys(edit session, "n")
  line = ui.highlighted_text(render(edit session, edit app))
    .lines()
    .filter(it => it.contains("cards"))
    .join("")
  _ = type_keys(edit session, edit app, escape)
  line.words().list().join(" ")
}

// The lines of the list that have a tick or a star.
fn honors(edit app: App) -> List<Text> {
  lines = dialog_lines(screen_of(edit app, "n"))
  _ = screen_of(edit app, escape)
  lines.filter(line => line.contains("✓") or line.contains("★"))
}

test "the winning order earns its tick, its stars and the next level only once it's run" {
  var app = App.new(:lane, 42, :challenge)
  _ = screen_of(edit app, "jj k")
  expect offered_level(edit app) == "1 Lantern Lane 3 cards" and honors(edit app).is_empty()

  var quitter = copy app
  expect screen_of(edit quitter, "n{enter}y").contains("Level 1: Lantern Lane, puzzle 43")
  expect honors(edit quitter).is_empty()

  expect screen_of(edit app, "r").contains("Solved in 1 trial! ★★★")
  expect offered_level(edit app) == "2 Fish Market 4 cards"
  expect honors(edit app) == ["✓ 1 Lantern Lane 3 cards ★★★"]
}

test "a level keeps its tick and its best stars, whatever she does next" {
  var app = App.new(:docks, 83, :challenge)
  best: List<Text> = ["✓ 4 The Docks 5 cards, 1 late word ★★★"]
  _ = run_order(edit app, "A E D lift B C")
  expect screen_of(edit app, "gjjjj G").contains("6 of 7") and honors(edit app) == best

  next = screen_of(edit app, "n{enter}")
  expect next.contains("Level 4: The Docks, puzzle 84") and next.contains("Trials: 0")
  expect honors(edit app) == best
  expect screen_of(edit app, "tyttttt").contains("tips! ★ Press n") and honors(edit app) == best
  expect screen_of(edit app, "nkc{enter}ttttt").contains("Solved with") and honors(edit app) == best
}

test "a worse challenge doesn't lower a level's stars, even once she has moved on from it" {
  var app = App.new(:lane, 42, :challenge)
  _ = run_order(edit app, "A C B")
  expect run_order(edit app, "B A C").contains("Solved in 2 trials! ★★ Press n")

  worse = screen_of(edit app, "nk{enter}tytt")
  expect worse.contains("puzzle 43") and worse.contains("Solved in 2 trials with 2 tips! ★ Press n")
  expect screen_of(edit app, "nk{enter}").contains("puzzle 44")
  expect honors(edit app) == ["✓ 1 Lantern Lane 3 cards ★★"]
}

test "practice earns no stars, and a better challenge raises them" {
  var app = App.new(:city, 1)
  line = "✓ 7 The Whole City 7 cards, 2 late words"
  _ = screen_of(edit app, "tttttttt")
  expect honors(edit app) == [line]

  _ = screen_of(edit app, "nc{enter}tytttttttt")
  expect honors(edit app) == ["{line} ★"]

  _ = screen_of(edit app, "n{enter}")
  arrange(edit app, copy app.game.puzzle.history)
  expect screen_of(edit app, "r").contains("Solved in 1 trial! ★★★")
  expect honors(edit app) == ["{line} ★★★"]
}
