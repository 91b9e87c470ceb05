// The questions that come before a key that would cost her something.
import random { Rng }
import ./game { Kind }
import ./keystrokes { down, enter, escape, left, right, send_keys, tab, up }
import ./plays { after_two_trials, sample_app }
import ./rude_spellings { rude_spellings }
import ./screens {
  below_timeline, dialog_lines, frame_of, has_line, level_rows, not_tried, order_on, render,
  screen_of, type_keys,
}

fn is_asking(screen: Str) -> Bool { screen.contains("Press y to go ahead") }

test "q quits at once from a puzzle that's just dealt" {
  var app = App.new(:docks, 83, :challenge), session = ui.Session.new((80, 24))
  _ = type_keys(edit session, edit app, "q")
  expect session.has_quit()
}

test "with nothing to lose, q quits at once from the board, a dialog or a window that's too small" {
  var app = sample_app(), session = ui.Session.new(each((80, 24), (20, 5)))
  send_keys(edit session, each("q", "?q", "nq", "j q"))
  _ = render(edit session, edit app)
  expect session.has_quit()
}

test "q and y quit from the notebook" {
  var app = after_two_trials(), session = ui.Session.new((80, 24))
  _ = type_keys(edit session, edit app, "bqy")
  expect session.has_quit()
}

test "q asks before it throws away a puzzle that's under way" {
  var app = App.new(:docks, 83, :challenge), session = ui.Session.new((80, 24))
  expect is_asking(type_keys(edit session, edit app, "j jq")) and not session.has_quit()

  board = type_keys(edit session, edit app, "q")
  expect not is_asking(board) and board.contains("↕ A") and app.game.step == 2
  expect has_line(board, "Trials: 0")

  expect is_asking(type_keys(edit session, edit app, "rbq"))
  notebook = type_keys(edit session, edit app, escape)
  expect not is_asking(notebook) and notebook.contains("Notebook") and not session.has_quit()

  _ = type_keys(edit session, edit app, "qy")
  expect session.has_quit()
}

test "an order that's back at the deal is nothing to lose, unless she has made a trial" {
  var app = App.new(:lane, 42), session = ui.Session.new((80, 24))
  expect order_on(type_keys(edit session, edit app, "jj jk ")) == "A B C"
  expect not is_asking(type_keys(edit session, edit app, "q")) and session.has_quit()

  var challenge = App.new(:lane, 42, :challenge)
  board = screen_of(edit challenge, "jj jrbk{enter}")
  expect order_on(board) == "A B C" and board.contains("Trials: 1")
  expect is_asking(screen_of(edit challenge, "q"))
}

test "the list of levels asks before it replaces a puzzle that's under way" {
  var app = App.new(:docks, 83, :challenge), session = ui.Session.new((80, 24))
  expect is_asking(type_keys(edit session, edit app, "j jrn{enter}"))
  expect not is_asking(type_keys(edit session, edit app, enter))
  expect ui.highlighted_text(render(edit session, edit app)).contains("4  The Docks")

  board = type_keys(edit session, edit app, escape)
  expect board.contains("puzzle 83") and board.contains("Trials: 1")

  next = type_keys(edit session, edit app, "n y")
  expect next.contains("Level 4: The Docks, puzzle 84") and next.contains("Trials: 0")
  expect not is_asking(next)
}

test "t asks before a challenge's first tip, in the same words whether or not her order wins" {
  var app = App.new(:lane, 42, :challenge)
  dealt = screen_of(edit app, "t")
  expect is_asking(dealt) and dealt.contains("A tip limits this challenge to ★.")

  board = screen_of(edit app, "r")
  expect order_on(board) == "A B C" and board.contains("Trials: 0") and not is_asking(board)

  winning = screen_of(edit app, "j j t")
  expect dialog_lines(winning) == dialog_lines(dealt) and has_line(winning, "Trials: 0")
  expect screen_of(edit app, "y").contains("Solved in 1 trial! ★★★")
}

test "y takes the tip, and the next one isn't asked about" {
  var app = App.new(:lane, 42, :challenge)
  expect is_asking(screen_of(edit app, "t"))

  tipped = screen_of(edit app, "y")
  expect order_on(tipped) == "B✓ A C" and tipped.contains("Not tried yet")

  won = screen_of(edit app, "t")
  expect won.contains("Solved in 1 trial with 1 tip! ★ ") and not is_asking(won)
}

test "a puzzle that she has won is left with no question, but q asks about its tick" {
  var app = App.new(:lane, 42), session = ui.Session.new((80, 24))
  expect order_on(type_keys(edit session, edit app, "j j j ")) == "B C A"

  next = type_keys(edit session, edit app, "n{enter}")
  expect next.contains("puzzle 43") and not is_asking(next)
  expect is_asking(type_keys(edit session, edit app, "q")) and not session.has_quit()
}

// In level 1, puzzle 42: how she comes to each question, and what it then says.
const costs: List<(Kind, Str, Str)> = [
  (:practice, "jj jq", "You'd lose this puzzle's order."),
  (:practice, "jj j?q", "You'd lose this puzzle's order."),
  (:practice, "jj jn{enter}", "You'd lose this puzzle's order."),
  (:practice, "j jq", "You'd lose your ticks."),
  (:challenge, "jj jrbq", "You'd lose this puzzle's order and notebook."),
  (:challenge, "jj jn ", "You'd lose this puzzle's order and notebook."),
  (:challenge, "t", "A tip limits this challenge to ★."),
  (:challenge, "j jrnq", "You'd lose your ticks and stars."),
  (
    :challenge,
    "j jrnk{enter}j jq",
    "You'd lose this puzzle's order and notebook, and your ticks and stars.",
  ),
]

test "each question says what she'd lose, and fits every window that fits the board" {
  (kind, keys, cost) = each(costs)
  var app = App.new(:lane, 42, kind)
  screen = screen_of(edit app, keys, (each(80, 81, 132), each(15..=25)))

  // The top of a dialog below the question may be higher up. Only a question's title ends in ?.
  lines = screen.lines()
  top = lines.find_where(line => line.contains("? ─")) else panic("it didn't ask")
  words = dialog_lines(lines[top..].join("\n")).filter(line => not line.is_empty()).join(" ")
  expect words == "{cost} Press y to go ahead, or any other key to go back."
  for rude in rude_spellings { expect not words.contains(rude) }
}

test "being asked and saying no looks the same in every untried order, right or wrong" {
  var app = App.new(:lane, 291, :challenge), winner = App.new(:lane, 291, :challenge)
  _ = screen_of(edit app, each("j j ", "j jj ", "G k ", "G kk ") + "g")
  _ = screen_of(edit winner, "G kk j j g")
  expect winner.game.timeline == winner.game.puzzle.history

  for keys in each(["q", "n"], ["t", "r"], ["n{enter}", enter]) {
    (when_wrong, when_right) = (frame_of(edit app, keys), frame_of(edit winner, keys))
    expect below_timeline(when_wrong, app.game) == below_timeline(when_right, winner.game)
    expect app.game.is_untried() and winner.game.is_untried()
  }
}

test "no leaves the instructions, the list and the notebook just as they were" {
  set_time_limit(120s)
  var app = App.new(:docks, 83, :challenge), session = ui.Session.new((80, 20))
  _ = type_keys(edit session, edit app, "j Grk kkk" + each("", "?jjjjj", "nkkc", "bk"))
  (before, frame) = (copy app, render(edit session, edit app))
  expect is_asking(type_keys(edit session, edit app, "q"))

  _ = type_keys(edit session, edit app, each(keys_for_no))
  expect app == before and render(edit session, edit app).runs() == frame.runs()
  expect not session.has_quit()
}

test "in a window that's too small, q quits at once, and no other key answers a question" {
  var app = App.new(:docks, 83, :challenge), session = ui.Session.new((80, 24))
  _ = type_keys(edit session, edit app, "j jr" + each("", "b", "q", "n{enter}"))
  before = copy app
  session.resize(each((79, 24), (80, 19), (1, 1), (0, 0)))

  // The keys come before the new size has been drawn.
  keys = each("yn", "q", "ynq")
  send_keys(edit session, keys)
  _ = render(edit session, edit app)
  expect app == before and session.has_quit() == keys.ends_with("q")
}

test "a question waits while the window is too small, and can be answered once it has grown" {
  var app = App.new(:lane, 42, :challenge), session = ui.Session.new((80, 24))
  expect is_asking(type_keys(edit session, edit app, "t"))
  session.resize((79, 24))
  _ = type_keys(edit session, edit app, "y")

  session.resize((80, 24))
  grown = type_keys(edit session, edit app, "")
  expect is_asking(grown) and grown.contains("Trials: 0")

  tipped = type_keys(edit session, edit app, "y")
  expect order_on(tipped) == "B✓ A C" and has_line(tipped, not_tried)
}

test "yes doesn't start a level that the window has become too short for" {
  var app = App.new(:docks, 83), session = ui.Session.new((80, 24))
  _ = type_keys(edit session, edit app, "j jnj")
  before = copy app
  expect is_asking(type_keys(edit session, edit app, enter))

  session.resize((80, 21))
  expect type_keys(edit session, edit app, "y").contains("Level 5 needs a window of 80 by 22.")
  expect app == before
}

// Only levels 1 to 3 fit this window, and the instructions scroll in it.
const short_window = (80, 18)

const keys_for_no = [
  "n",
  "q",
  "t",
  "r",
  "j",
  "k",
  "c",
  "b",
  "Y",
  "é",
  "?",
  tab,
  " ",
  enter,
  escape,
  up,
  down,
  right,
  left,
]

// What she has won, as someone who watched her play would know it.
data Wins { has_won_this: Bool = false, levels: Set<Level> = Set() }

fn starts_a_puzzle(key: Str, app: App) -> Bool {
  (key == enter or key == " ")
    and app.dialog is some(:levels(level, _))
    and level_rows[Int(level)] <= short_window.1
}

fn can_earn_more_stars(app: App, wins: Wins) -> Bool {
  app.game.kind is :challenge and not wins.has_won_this and app.game.tips_taken == 0
}

// When to ask, written from README.md.
fn should_ask(key: Str, app: App, wins: Wins) -> Bool {
  game = app.game
  is_under_way = not wins.has_won_this
    and (game.timeline != game.puzzle.dealt or game.notebook.size > 1 or game.tips_taken > 0)
  if key == "q" { return is_under_way or not wins.levels.is_empty() }
  if key == "t" { return app.dialog is none and can_earn_more_stars(app, wins) }

  starts_a_puzzle(key, app) and is_under_way
}

// Presses a key. If she's asked, she says no, and may then press it again and say yes. Returns
// whether the key went ahead.
fn press(edit session: ui.Session, edit app: App, key: Str, wins: Wins, edit rng: Rng) -> Bool {
  (before, frame) = (copy app, render(edit session, edit app))
  is_asked = is_asking(type_keys(edit session, edit app, key))
  expect is_asked == should_ask(key, before, wins)
  if not is_asked {
    if can_earn_more_stars(before, wins) { expect app.game.tips_taken == 0 }
    return true
  }

  _ = type_keys(edit session, edit app, keys_for_no[rng.below(keys_for_no.size)])
  expect app == before and not session.has_quit()
  expect render(edit session, edit app).runs() == frame.runs()
  if rng.below(2) == 0 { return false }

  expect not is_asking(type_keys(edit session, edit app, "{key}y"))
  true
}

test "whatever she presses, she's asked just when she'd lose something, and no changes nothing" {
  set_time_limit(120s)
  seed = u32(each(0..40))
  var app = App.new(Level.all[seed % 3], seed, each(Kind.all))
  var session = ui.Session.new(short_window), rng = random.new(seed), wins = Wins {}
  keys = [
    "j",
    "j",
    "k",
    down,
    up,
    " ",
    " ",
    enter,
    escape,
    "G",
    "r",
    "t",
    "b",
    "n",
    "c",
    "?",
    "q",
    "y",
  ]
  for _ in 0..150 {
    (key, before) = (keys[rng.below(keys.size)], copy app)
    went_ahead = press(edit session, edit app, key, wins, edit rng)
    expect session.has_quit() == (went_ahead and key == "q")
    expect (app.seed != before.seed) == (went_ahead and starts_a_puzzle(key, before))

    // The test goes on as if she hadn't quit.
    if session.has_quit() { (app, session) = (copy before, ui.Session.new(short_window)) }

    if app.seed != before.seed { wins.has_won_this = false }
    if app.game.order_wins() {
      wins.has_won_this = true
      wins.levels.add(app.level)
    }

    expect Level.all.all(level => app.has_solved(level) == wins.levels.has(level))
  }
}
