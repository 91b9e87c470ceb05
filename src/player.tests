// A plain model of the keys, written from README.md and NOTES.md, and the screen that it expects.
// The model doesn't use Game, so that one slip can't change both.
import random
import extra/term_ui as ui
import ./app { App }
import ./generator { Level }
import ./history { Event, Origin }
import ./keystrokes { Press, enter, send_keys, up }
import ./printing { printed }
import ./puzzle { Puzzle }
import ./screens { has_line, lines_from_glossary, render, timeline_lines }
import ./words

pub data Player {
  puzzle: Puzzle,
  rows: List<Event>,
  step: Int = 0,
  is_holding: Bool = false,
  followed: Int = 0,
  tips: List<Int> = [],  // the step that each tip put right
  is_challenge: Bool = false,
  trials: List<List<Event>> = [],
  result: Text? = none,  // how a won challenge is announced
}

fn Player.is_counted(self) -> Bool { @is_challenge and @result is none }

fn Player.is_untried(self) -> Bool {
  @is_counted() and @rows != @puzzle.dealt and not @trials.has(@rows)
}

// The positions of the words that don't end up as the later glossary spells them.
fn Player.wrong_words(self) -> List<Int> {
  var wrong = List<Int>()
  for at, entry in @puzzle.entries {
    if entry.origin.after(@rows) != entry.target { wrong.push(at) }
  }

  wrong
}

fn Player.run(edit self) {
  if not @is_counted() { return }

  @is_holding = false
  if @is_untried() { @trials.push(@rows) }
  if @puzzle.is_solved_by(@rows) {
    @result = match (@trials.size, @tips.size) {
      (1, 0) => "Solved in 1 trial! ★★★"
      (2 | 3, 0) => "Solved in {@trials.size} trials! ★★"
      (trials, 0) => "Solved in {trials} trials! ★"
      (trials, tips) =>
        "Solved in {trials.with_noun("trial", "trials")} with {tips.with_noun("tip", "tips")}! ★"
    }
  }
}

fn Player.press(edit self, press: Press) {
  if press is :r | :t { @run() }

  last_word = @puzzle.entries.size - 1
  match press {
    :up_arrow | :k => @go_toward(@step - 1)
    :down_arrow | :j => @go_toward(@step + 1)
    :home | :g => @go_toward(0)
    :end | :capital_g => @go_toward(@rows.size)
    :left_arrow | :h => @followed = if @followed == 0 { last_word } else { @followed - 1 }
    :right_arrow | :l => @followed = if @followed == last_word { 0 } else { @followed + 1 }
    :w => if not @is_untried() {
      wrong = @wrong_words()
      @followed = wrong.first_where(at => at > @followed) else wrong.first() else @followed
    }
    :enter | :space => if @step > 0 { @is_holding = not @is_holding }
    :r => {}
    :t => if not @puzzle.is_solved_by(@rows) {
      (@step, @is_holding) = (1, false)
      while @rows[..@step] == @puzzle.history[..@step] { @step += 1 }
      @tips.push(@step)
      told = @puzzle.history[..@step]
      @rows = told + @rows.filter(row => not told.has(row))
    }
  }
}

fn Player.go_toward(edit self, wanted: Int) {
  goal = wanted.clamp(if @is_holding { 1 } else { 0 }, @rows.size)
  while @step != goal {
    from = @step
    @step += (goal - from).sign()
    if not @is_holding { continue }

    held = @rows.remove(from - 1)
    @rows.insert(@step - 1, held)
    if not @is_counted() and @puzzle.is_solved_by(@rows) {
      @is_holding = false
      return
    }
  }
}

// The letters of the cards still to come that fit `word` and not `other`, after a sign.
fn Player.chances(self, sign: Str, word: [u8], other: [u8]) -> Text {
  var letters = ""
  for at, row in @puzzle.dealt {
    :change(card) = row else continue
    if @rows[@step..].has(row) and card.fashion.fits(word) and not card.fashion.fits(other) {
      letters.add("ABCDEFG"[at..at + 1])
    }
  }

  if letters.is_empty() { "" } else { "{sign}{letters}" }
}

// What a word's row should have under "At this step" and "Chances".
fn Player.step_cells(self, origin: Origin) -> Text {
  if @is_untried() { return "?" }

  now = origin.after(@rows[..@step]) else return "(not yet)"
  was = origin.after(@rows[..max(@step - 1, 0)]) else return "{printed(now)} joins"
  if was == now { return printed(now) }

  "{printed(was)} → {printed(now)} {@chances("+", now, was)}{@chances("-", was, now)}".trim()
}

pub fn expect_shows(screen: Str, player: Player) {
  steps = timeline_lines(screen)
  expect steps[player.step].starts_with(if player.is_holding { "↕" } else { "▸" })
  for at, row in player.rows {
    expect steps[1 + at].contains(match row {
      :change(card) => card.name
      :arrival(meaning) => "'{meaning}' joins"
    })

    is_vouched_for = row == player.puzzle.history[at] and player.tips.any(step => at < step)
    expect steps[1 + at].contains("✓") == is_vouched_for
  }

  glossary = lines_from_glossary(screen)
  for at, entry in player.puzzle.entries {
    cells = glossary[at].words().list()
    outcome = words.spelling(entry.origin.after(player.rows) else panic("it has joined"))
    target = words.spelling(entry.target)
    verdict = if outcome == target { "✓" } else { "✗" }
    expect cells.has("»") == (at == player.followed) and cells.has(entry.origin.meaning)
    expect cells.last_items(3).join(" ")
      == if player.is_untried() { "? {target} ?" } else { "{printed(outcome)} {target} {verdict}" }

    earlier = words.spelling(entry.origin.word) + if entry.origin.is_late { "*" } else { "" }
    expect cells[..cells.size - 3].join(" ").trim_prefix("» ")
      == "{entry.origin.meaning} {earlier} {player.step_cells(entry.origin)}"
  }

  expect_status(screen, player)
}

fn expect_status(screen: Str, player: Player) {
  trials = "Trials: {player.trials.size}"
  expect screen.lines().any(line => line.trim().ends_with(trials)) == player.is_challenge
  expect screen.contains("Not tried yet.") == player.is_untried()
  if player.is_untried() {
    expect has_line(screen, "Not tried yet. Press r to run this order.")
      and has_line(screen, trials)
    return
  }

  expect screen.contains("Solved") == not screen.contains("✗")

  total = player.puzzle.entries.size
  expect screen.contains(match (screen.count("✗"), player.tips.size) {
    (0, _) if player.is_challenge => player.result else panic("she sees a win that she hasn't run")
    (0, 0) => "Solved unaided"
    (0, tips) => "Solved with {tips} tip"
    (wrong, _) => "later glossary: {total - wrong} of {total}"
  })
}

test "the screen follows a plain model of the keys, at every level" {
  set_time_limit(120s)
  var app = App.new(each(Level.all), u32(each(0..3))), session = ui.Session.new((80, 24))
  var player = Player { puzzle: app.game.puzzle, rows: app.game.puzzle.dealt }
  var rng = random.new(app.seed), has_won = false
  expect_shows(render(edit session, edit app).text(), player)
  for turn in 0..400 {
    // A run of tips now and then takes her to a win, which random keys would seldom reach.
    press = if turn % 100 >= 92 { Press.t } else { Press.all[rng.below(Press.all.size)] }
    send_keys(edit session, press.bytes)
    player.press(press)
    expect_shows(render(edit session, edit app).text(), player)
    has_won = has_won or app.game.order_wins()
  }

  expect has_won
}

// Opens the notebook, goes up to a line, reads it and brings its order back.
fn use_notebook(edit session: ui.Session, edit app: App, edit player: Player, number: Int) {
  puzzle = copy player.puzzle
  player.rows = if number == 0 { puzzle.dealt } else { player.trials[number - 1] }
  player.is_holding = false
  names = player.rows.map(row => match row {
    :change(card) => puzzle.letters([card])
    :arrival(meaning) => meaning
  })

  matching = puzzle.entries.count(entry => entry.origin.after(player.rows) == entry.target)

  send_keys(edit session, "b" + up.repeat(player.trials.size - number))
  line = "{number}  {names.join(" ")}  {matching} of {puzzle.entries.size}"
  expect ui.highlighted_text(render(edit session, edit app)).contains(line)
  send_keys(edit session, enter)
}

test "a challenge and its notebook follow the model too, before the win and after it" {
  set_time_limit(120s)
  var app = App.new(each(Level.all), u32(each(0..3)), :challenge)
  var session = ui.Session.new((80, 24))
  var player = Player { puzzle: app.game.puzzle, rows: app.game.puzzle.dealt, is_challenge: true }
  var rng = random.new(app.seed)

  for turn in 0..400 {
    // Tips would soon end the challenge, so she does without them at first. An unbroken run of them
    // then makes sure of a win.
    presses = Press.all.filter(press => turn >= 250 or press != :t)
    is_taking_tips = 300 <= turn < 309
    if rng.below(20) == 0 and not is_taking_tips {
      use_notebook(edit session, edit app, edit player, rng.below(player.trials.size + 1))
    } else {
      press = if is_taking_tips { Press.t } else { presses[rng.below(presses.size)] }
      send_keys(edit session, press.bytes)
      if press is :t and player.is_counted() and player.tips.is_empty() {
        send_keys(edit session, "y")
      }

      player.press(press)
    }

    expect_shows(render(edit session, edit app).text(), player)
    expect app.game.notebook[1..] == player.trials
  }

  expect player.result is not none
}
