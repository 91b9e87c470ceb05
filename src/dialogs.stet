// The instructions, the choice of levels and a challenge's notebook.
import extra/term_ui as ui
import extra/tui { Style }
import ./app { App }
import ./game { Game, Kind }
import ./generator { Level }
import ./keyboard { is_space_or_enter_pressed }
import ./layout

const story = """
  You have two glossaries of a city's slang, written years apart, and a card for each fashion that swept the city in between. Put the cards in order, so that every word ends up as the later glossary spells it.

  A card changes every word that it fits, once, as it passes. A word with a * came late, and the cards before it never touch it. Work out when it joined, and move its row there.

  Each vowel has a syllable of its own, which starts at the consonant just before it: ka·ri·mo, kan·tel, mu·a. A _ stands for a vowel, where a word has turned out rude.
  """

const keys = [
  ("↑ ↓  or k j", "step the whole vocabulary through time"),
  ("Space, Enter", "pick up a row, move it with ↑ ↓, and put it down"),
  ("← →  or h l", "follow another word from start to finish"),
  ("w", "follow the next word that's marked wrong (✗)"),
  ("Home, End", "go to the first or the last step (also g and G)"),
  ("t", "take a tip, which puts one row in its real place"),
  ("n", "choose a new puzzle"),
  ("r, b", "in a challenge, run your order, or open the notebook"),
]

// This comes after the keys, so that a window of 24 rows opens on all that she needs to begin.
const details = """
  Chances shows how this step's change to a word affects the cards still to come. +E-CDG means that the word now fits card E, which it didn't before, and no longer fits C, D or G.

  Practice shows every result at once. A challenge hides an order's results until you run it with r, and only a run can win. Each new order that you run is one trial. The deal is free, and so is going back to an order that you've tried, by hand or from the notebook. A tip runs your order first, and doesn't run the one that it makes. In an untried order, w does nothing.

  Win a challenge in one trial for ★★★, or in two or three for ★★. More trials, or any tip, earn ★. In the list of levels, c switches the next puzzle between practice and challenge.
  """

const help_columns = 76
const list_columns = 56

// What `ui.dialog` and `ui.scroll` keep for themselves. A box has a border all around, and a blank
// column inside it on each side. The scroll bar has its column even when it isn't drawn.
const box_rows = 2
const box_columns = 4
const scroll_bar_columns = 1

// The box, the line of keys at its bottom, and the blank row above that.
const fixed_rows = box_rows + 2

// The instructions have one more blank column on each side.
const help_padding = 1
const help_text_columns = help_columns - box_columns - 2 * help_padding - scroll_bar_columns

// The height of the instructions' box when all of them are shown. It follows `instructions`, which
// has a blank row above and below the keys.
const help_rows = fixed_rows + wrapped_rows(story) + 1 + keys.size + 1 + wrapped_rows(details)

fn wrapped_rows(text: Str) -> Size { tui.wrap([tui.Run { text }], help_text_columns).size }

const muted = Style { dim: true }

// Draws the dialog that's open, if any. Esc and q do the same in all of them.
pub fn show(edit app: App, window_rows: Size) {
  dialog = app.dialog else return
  (name, title, columns, height) = match dialog {
    :help =>
      ("help", help_title(window_rows), help_columns, ui.Length.fixed(min(window_rows, help_rows)))
    :levels(_, _) => ("levels", "New puzzle", list_columns, ui.Length.fit)
    :notebook(_) => ("notebook", "Notebook", list_columns, ui.Length.fit)
  }

  ui.dialog(name, title, width: :fixed(columns), height: height, () => {
    match dialog {
      :help => help(edit app)
      :levels(highlighted, kind) => levels(edit app, highlighted, kind, window_rows)
      :notebook(highlighted) => notebook(edit app, highlighted, window_rows)
    }

    if ui.is_pressed(:escape) { app.close_dialog() }
    if ui.is_pressed(:char('q')) { app.request_quit() }
  })
}

fn help_title(window_rows: Size) -> Str {
  if window_rows < help_rows { "How to play (↑↓ scroll for more)" } else { "How to play" }
}

fn help(edit app: App) {
  draw_help()
  if ui.is_pressed(:char('k')) { ui.scroll_by("instructions", -1) }
  if ui.is_pressed(:char('j')) { ui.scroll_by("instructions", 1) }
  if is_space_or_enter_pressed() or ui.is_pressed(:char('?')) { app.close_dialog() }
}

// In a short window the instructions scroll, and the line that says how to go on stays in sight.
fn draw_help() {
  ui.column(gap: 1, padding: (help_padding, 0), () => {
    ui.scroll("instructions", instructions)
    ui.label("Press Space to play, or q to quit.", style: muted)
  })
}

fn instructions() {
  ui.text(story)
  ui.label("")
  for (key, action) in keys {
    ui.row(() => {
      ui.label(key, style: Style { color: :cyan, bold: true }, width: :fixed(15))
      ui.label(action)
    })
  }

  ui.label("")
  ui.text(details)
}

// A list of `count` lines that's `rows` tall. Returns the line that's highlighted now.
fn choose_line(count: Size, highlighted: Size, rows: Size, line: fn(Size) -> Text) -> Size {
  var position =
    ui.list("lines", count, highlighted, height: :fixed(rows), at => ui.label(line(at)))
  if ui.is_pressed(:char('k')) and position > 0 { position -= 1 }
  if ui.is_pressed(:char('j')) and position < count - 1 { position += 1 }
  position
}

fn levels(edit app: App, highlighted: Level, kind: Kind, window_rows: Size) {
  level = draw_levels(app, highlighted, kind, window_rows)
  if level != highlighted { app.highlight_level(level) }
  if ui.is_pressed(:char('c')) { app.switch_next_kind() }
  if is_space_or_enter_pressed() { app.request_start(level, kind, window_rows) }
}

// Returns the level that's highlighted now.
fn draw_levels(app: App, highlighted: Level, kind: Kind, window_rows: Size) -> Level {
  count = Level.all.size
  position = choose_line(count, Int(highlighted), count, at => level_line(Level.all[at], app))
  level = Level.all[position]

  ui.label(size_warning(level, window_rows), style: Style { color: :yellow })
  ui.row(() => {
    ui.label(" Next puzzle: {kind.name}", style: Style { bold: true }, width: :fixed(25))
    ui.label("c switch", style: muted)
  })

  ui.label(" ↑↓ choose  Enter start  Esc back to this puzzle", style: muted)
  level
}

// This is blank if the level fits, and keeps its row so that the list doesn't jump.
fn size_warning(level: Level, window_rows: Size) -> Text {
  if layout.level_fits(level, window_rows) { return "" }

  " Level {level.number()} needs a window of {layout.columns} by {layout.rows_for_level(level)}."
}

fn level_line(level: Level, app: App) -> Text {
  tick = if app.has_solved(level) { "✓" } else { " " }
  late = if level.late_words == 0 {
    ""
  } else {
    ", " + level.late_words.with_noun("late word", "late words")
  }

  contents = "{level.cards} cards{late}"
  stars = "★".repeat(app.best_stars(level))
  " {tick} {level.number()}  {level.title.pad_end(18)}{contents.pad_end(23)}{stars}"
}

fn notebook(edit app: App, highlighted: Size, window_rows: Size) {
  number = draw_notebook(app.game, highlighted, window_rows)
  if number != highlighted { app.highlight_order(number) }
  if is_space_or_enter_pressed() {
    app.play(:bring_back(number))
    app.close_dialog()
  }
}

// Returns the number of the order that's highlighted now.
fn draw_notebook(game: Game, highlighted: Size, window_rows: Size) -> Size {
  count = game.notebook.size
  rows = min(count, window_rows - fixed_rows)
  number = choose_line(count, highlighted, rows, at => notebook_line(at, game))
  ui.label("")
  ui.label(" ↑↓ choose  Enter bring back  Esc close  q quit", style: muted)
  number
}

fn notebook_line(number: Size, game: Game) -> Text {
  puzzle = game.puzzle
  order = game.notebook[number]
  rows = order.map(event => match event {
    :change(card) => "{puzzle.letter(card)}"
    :arrival(meaning) => meaning
  })

  label = "{number}".pad_start("{game.trials()}".size)
  " {label}  {rows.join(" ")}  {puzzle.count_explained(order)} of {puzzle.entries.size}"
}
