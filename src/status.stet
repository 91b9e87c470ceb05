// The lines below the board: what this step does, how her order is doing, and what the keys are.
import extra/term_ui as ui
import extra/tui { Style }
import ./game { Game }
import ./history { Card }
import ./layout { keys_rows, status_rows }

pub fn draw(game: Game) {
  ui.column(height: :fixed(status_rows), padding: (1, 0), () => draw_status(game))
  ui.column(height: :fixed(keys_rows), padding: (1, 0), () => draw_keys(game))
}

fn draw_status(game: Game) {
  summary = if game.is_untried() {
    "Not tried yet. Press r to run this order."
  } else {
    step_summary(game)
  }

  ui.label(summary, style: Style { color: :yellow })
  ui.row(() => {
    if game.order_wins() {
      ui.label("{announcement(game)} Press n for more.", style: Style { color: :green, bold: true })
    } else if not game.is_untried() {
      matching = game.puzzle.count_explained(game.timeline)
      ui.label("Words that match the later glossary: {matching} of {game.puzzle.entries.size}")
    }

    if game.kind is :challenge {
      ui.label("Trials: {game.trials()}", align: :right, width: :fill)
    }
  })
}

fn announcement(game: Game) -> Text {
  if game.score() is some(score) {
    tips = if score.tips == 0 { "" } else { " {with_tips(score.tips)}" }
    "Solved in {score.trials.with_noun("trial", "trials")}{tips}! {"★".repeat(score.stars())}"
  } else {
    how = if game.tips_taken == 0 { "unaided" } else { with_tips(game.tips_taken) }
    "Solved {how}! That's how the slang got that way."
  }
}

fn with_tips(count: Size) -> Text { "with {count.with_noun("tip", "tips")}" }

fn step_summary(game: Game) -> Text {
  match game.current_event() {
    none => "This is how the city spoke at first. Step down to watch each card pass."
    some(:arrival(meaning)) =>
      "The word for '{meaning}' joins here, so only the cards below can change it."
    some(:change(card)) => card_summary(card, game)
  }
}

fn card_summary(card: Card, game: Game) -> Text {
  changes = game.puzzle.entries.filter_map(entry => {
    if game.effect_on(entry.origin) is :changed(change) { change } else { none }
  })

  letter = game.puzzle.letter(card)
  if changes.is_empty() { return "{letter} finds no word to change here." }

  created = game.puzzle.letters(changes.flat_map(change => change.created))
  destroyed = game.puzzle.letters(changes.flat_map(change => change.destroyed))
  var summary = "{letter} changes {changes.size.with_noun("word", "words")}."
  if not created.is_empty() { summary.add(" Chances created: +{created}.") }
  if not destroyed.is_empty() { summary.add(" Chances destroyed: -{destroyed}.") }
  summary
}

// A challenge's keys fill the line, so some have shorter names.
fn draw_keys(game: Game) {
  var keys: List<(Str, Str)> = [
    ("↑↓", if game.is_holding { "move" } else { "step" }),
    ("Space", if game.is_holding { "put down" } else { "pick up" }),
  ]
  match game.kind {
    :practice => keys.push(("←→", "follow word"))
    :challenge => keys.extend([("←→", "word"), ("r", "run"), ("b", "notes")])
  }

  keys.extend([("t", "tip"), ("n", "new"), ("?", "help"), ("q", "quit")])
  runs = keys.flat_map(((key, action)) => [
    tui.Run { text: key, style: Style { bold: true } },
    tui.Run { text: " {action}", style: Style { dim: true } },
    tui.Run { text: "  ", style: Style { dim: true } },
  ])
  ui.styled_text(runs[..runs.size - 1], wraps: false)
}
