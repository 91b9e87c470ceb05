// The screen as a whole, and what each key does.
import extra/term_ui as ui
import extra/tui { Style }
import ./app { App }
import ./board
import ./dialogs
import ./game { Game }
import ./history { Card }
import ./keyboard { is_either_pressed, is_space_or_enter_pressed }
import ./layout { keys_rows, status_rows }
import ./questions

// This runs again after every key, so the state is changed only inside a handler.
pub fn show(edit app: App) {
  ui.with_size((columns, rows) => {
    needed_rows = layout.rows_for_game(app.game)
    if columns < layout.columns or rows < needed_rows {
      ui.text(
        "Please make the window at least {layout.columns} by {needed_rows}, or press q to quit."
      )
      if ui.is_pressed(:char('q')) { ui.quit() }
    } else {
      // The instructions fill most of the screen, and scraps of the board would only clutter them.
      if app.dialog != :help { play(edit app) }
      dialogs.show(edit app, rows)
      questions.show(edit app, rows)
    }
  })

  if app.has_quit { ui.quit() }
}

fn play(edit app: App) {
  ui.row(height: :fill, () => {
    ui.spacer()
    ui.column(width: :fixed(layout.columns), () => {
      ui.canvas(height: :at_most(layout.board_rows(app.game) + 3), (edit frame) => {
        board.draw(edit frame, app)
      })

      ui.column(height: :fixed(status_rows), padding: (1, 0), () => status(app.game))
      ui.column(height: :fixed(keys_rows), padding: (1, 0), () => key_line(app.game))
    })

    ui.spacer()
  })

  if is_either_pressed(:up, :char('k')) { app.play(:move(:earlier)) }
  if is_either_pressed(:down, :char('j')) { app.play(:move(:later)) }
  if is_either_pressed(:home, :char('g')) { app.play(:move_to_end(:earlier)) }
  if is_either_pressed(:end, :char('G')) { app.play(:move_to_end(:later)) }
  if is_either_pressed(:left, :char('h')) { app.play(:follow_another(-1)) }
  if is_either_pressed(:right, :char('l')) { app.play(:follow_another(1)) }
  if ui.is_pressed(:char('w')) { app.play(:follow_next_wrong) }
  if is_space_or_enter_pressed() { app.play(:pick_up_or_put_down) }
  if ui.is_pressed(:char('r')) { app.play(:run) }
  if ui.is_pressed(:char('t')) { app.request_tip() }
  if ui.is_pressed(:char('b')) { app.open_notebook() }
  if ui.is_pressed(:char('n')) { app.open_levels() }
  if ui.is_pressed(:char('?')) { app.open_help() }
  if ui.is_pressed(:char('q')) { app.request_quit() }
}

fn status(game: Game) {
  summary = if game.is_untried() {
    "Not tried yet. Press r to run this order."
  } else {
    step_summary(game)
  }

  ui.label(summary, style: Style { color: :yellow })
  ui.row(() => {
    if game.order_wins() {
      ui.label("{announcement(game)} Press n for more.", style: Style { color: :green, bold: true })
    } else if not game.is_untried() {
      matching = game.puzzle.count_explained(game.timeline)
      ui.label("Words that match the later glossary: {matching} of {game.puzzle.entries.size}")
    }

    if game.kind is :challenge {
      ui.label("Trials: {game.trials()}", align: :right, width: :fill)
    }
  })
}

fn announcement(game: Game) -> Text {
  if game.score() is some(score) {
    help = if score.tips == 0 { "" } else { " {with_tips(score.tips)}" }
    "Solved in {score.trials.with_noun("trial", "trials")}{help}! {"★".repeat(score.stars())}"
  } else {
    help = if game.tips_taken == 0 { "unaided" } else { with_tips(game.tips_taken) }
    "Solved {help}! That's how the slang got that way."
  }
}

fn with_tips(count: Size) -> Text { "with {count.with_noun("tip", "tips")}" }

fn step_summary(game: Game) -> Text {
  match game.current_event() {
    none => "This is how the city spoke at first. Step down to watch each card pass."
    some(:arrival(meaning)) =>
      "The word for '{meaning}' joins here, so only the cards below can change it."
    some(:change(card)) => card_summary(card, game)
  }
}

fn card_summary(card: Card, game: Game) -> Text {
  changes = game.puzzle.entries.filter_map(entry => {
    if game.effect_on(entry.origin) is :changed(change) { change } else { none }
  })

  letter = game.puzzle.letter(card)
  if changes.is_empty() { return "{letter} finds no word to change here." }

  created = game.puzzle.letters(changes.flat_map(change => change.created))
  destroyed = game.puzzle.letters(changes.flat_map(change => change.destroyed))
  var summary = "{letter} changes {changes.size.with_noun("word", "words")}."
  if not created.is_empty() { summary.add(" Chances created: +{created}.") }
  if not destroyed.is_empty() { summary.add(" Chances destroyed: -{destroyed}.") }
  summary
}

// A challenge's keys fill the line, so some have shorter names.
fn key_line(game: Game) {
  var keys: List<(Str, Str)> = [
    ("↑↓", if game.is_holding { "move" } else { "step" }),
    ("Space", if game.is_holding { "put down" } else { "pick up" }),
  ]
  match game.kind {
    :practice => keys.push(("←→", "follow word"))
    :challenge => keys.extend([("←→", "word"), ("r", "run"), ("b", "notes")])
  }

  keys.extend([("t", "tip"), ("n", "new"), ("?", "help"), ("q", "quit")])
  runs = keys.flat_map(((key, action)) => [
    tui.Run { text: key, style: Style { bold: true } },
    tui.Run { text: " {action}", style: Style { dim: true } },
    tui.Run { text: "  ", style: Style { dim: true } },
  ])
  ui.styled_text(runs[..runs.size - 1], wraps: false)
}
