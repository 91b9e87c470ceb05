// Draws the timeline and the glossary.
import extra/tui { Frame, Style }
import ./app { App }
import ./effects { Effect }
import ./game { Game }
import ./layout { columns }
import ./printing { dotted, printed }
import ./puzzle { Entry, Puzzle }

const plain = Style {}
const muted = Style { dim: true }
const heading = Style { bold: true, underline: true }
const card_style = Style { color: :cyan }
const late_style = Style { color: :magenta }
const held_style = Style { color: :yellow, bold: true, reverse: true }
const changed_style = Style { color: :yellow, bold: true }
const right_style = Style { color: :green, bold: true }
const wrong_style = Style { color: :red }

// Where each column of the timeline starts.
const letter_at = 2
const name_at = 5
const rule_at = 24
const story_at = 60

// Where each column of the glossary starts.
const meaning_at = 2
const earlier_at = 10
const now_at = 19
const chances_at = 45
const outcome_at = 54
const later_at = 66
const verdict_at = 78

pub fn draw(edit frame: Frame, app: App) {
  gap = if frame.rows >= layout.spaced_board_rows(app.game) { 1 } else { 0 }
  draw_title(edit frame, app)
  draw_timeline(edit frame, 1 + gap, app)
  draw_story(edit frame, 1 + gap, app.game)
  draw_glossary(edit frame, 3 + app.game.timeline.size + 2 * gap, app)
}

fn draw_title(edit frame: Frame, app: App) {
  bar = Style { reverse: true }
  place = "Level {app.level.number()}: {app.level.title}, puzzle {app.seed}"
  frame.put(0, 0, " ".repeat(columns), bar)
  frame.put(1, 0, "How the Slang Got That Way", Style { ..bar, bold: true })
  frame.put(columns - 1 - place.size, 0, place, bar)
}

// Each row of the timeline is a step, and the first is the earlier glossary.
fn draw_timeline(edit frame: Frame, top: Int, app: App) {
  game = app.game
  frame.put(
    letter_at,
    top,
    "Your timeline, oldest first".pad_end(story_at - letter_at - 2),
    heading,
  )
  for step in 0..=game.timeline.size {
    row = top + 1 + step
    (letter, name, rule, style) = match game.timeline.get(step - 1) {
      none => ("", "Earlier glossary", "", plain)
      some(:change(card)) =>
        ("{game.puzzle.letter(card)}", card.name, card.fashion.rule(), card_style)
      some(:arrival(meaning)) => ("*", "Late word", "the word for '{meaning}' joins", late_style)
    }

    is_current = step == game.step
    cursor = if game.is_holding { held_style } else { Style { bold: true, reverse: true } }
    if is_current {
      frame.put(0, row, if game.is_holding { "↕" } else { "▸" }, Style { bold: true })
      frame.put(letter_at - 1, row, " ".repeat(story_at - letter_at - 1), cursor)
    }

    frame.put(
      letter_at,
      row,
      letter,
      if is_current { cursor } else { Style { ..style, bold: true } },
    )
    frame.put(name_at, row, name, if is_current { cursor } else { style })
    frame.put(rule_at, row, rule, if is_current { cursor } else { plain })
    if game.is_confirmed(step) {
      frame.put(letter_at + 1, row, "✓", if is_current { cursor } else { right_style })
    }
  }
}

// The followed word goes down beside the timeline, split into syllables wherever it changes. In an
// untried order, even where it stays the same is hidden.
fn draw_story(edit frame: Frame, top: Int, game: Game) {
  origin = game.puzzle.entries[game.followed].origin
  frame.put(
    story_at,
    top,
    "Following '{origin.meaning}'".pad_end(verdict_at + 1 - story_at),
    heading,
  )
  is_untried = game.is_untried()
  for step in 0..=game.timeline.size {
    (text, style) = match effects.effect_at(step, game.timeline, origin) {
      :absent => ("", plain)
      :joined(word) => (dotted(word), late_style)
      :unchanged(word) if step == 0 => (dotted(word), plain)
      _ if is_untried => ("", plain)
      :unchanged(_) => ("│", muted)
      :changed(change) => (dotted(change.after), changed_style)
    }

    frame.put(story_at, top + 1 + step, text, style)
  }
}

fn draw_glossary(edit frame: Frame, top: Int, app: App) {
  frame.put(meaning_at, top, " ".repeat(verdict_at + 1 - meaning_at), heading)
  frame.put(meaning_at, top, "Meaning", heading)
  frame.put(earlier_at, top, "Earlier", heading)
  frame.put(now_at, top, "At this step", heading)
  frame.put(chances_at, top, "Chances", heading)
  frame.put(outcome_at, top, "Ends up as", heading)
  frame.put(later_at, top, "Later", heading)
  for index, entry in app.game.puzzle.entries {
    draw_entry(edit frame, top + 1 + index, entry, app.game)
  }

  frame.put(0, top + 1 + app.game.followed, "»", changed_style)
}

fn draw_entry(edit frame: Frame, row: Int, entry: Entry, game: Game) {
  origin = entry.origin
  frame.put(meaning_at, row, origin.meaning, plain)
  if origin.is_late {
    frame.put(earlier_at, row, "{printed(origin.word)}*", late_style)
  } else {
    frame.put(earlier_at, row, printed(origin.word), plain)
  }

  frame.put(later_at, row, printed(entry.target), Style { bold: true })
  if game.is_untried() {
    for column in [now_at, outcome_at, verdict_at] { frame.put(column, row, "?", muted) }
  } else {
    draw_results(edit frame, row, entry, game)
  }
}

fn draw_results(edit frame: Frame, row: Int, entry: Entry, game: Game) {
  draw_effect(edit frame, row, game.effect_on(entry.origin), game.puzzle)

  outcome = entry.origin.after(game.timeline) else panic("every late word has its arrival")
  (verdict, style) = if entry.is_explained_by(game.timeline) {
    ("✓", right_style)
  } else {
    ("✗", wrong_style)
  }

  frame.put(outcome_at, row, printed(outcome), style)
  frame.put(verdict_at, row, verdict, style)
}

fn draw_effect(edit frame: Frame, row: Int, effect: Effect, puzzle: Puzzle) {
  match effect {
    :absent => frame.put(now_at, row, "(not yet)", muted)
    :joined(word) => frame.put(now_at, row, "{printed(word)} joins", late_style)
    :unchanged(word) => frame.put(now_at, row, printed(word), plain)
    :changed(change) => {
      frame.put(now_at, row, "{printed(change.before)} → ", plain)
      frame.append(printed(change.after), changed_style)

      created = if change.created.is_empty() { "" } else { "+" + puzzle.letters(change.created) }
      frame.put(chances_at, row, created, right_style)
      if not change.destroyed.is_empty() {
        frame.append("-" + puzzle.letters(change.destroyed), wrong_style)
      }
    }
  }
}
