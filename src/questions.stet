// The questions that come before a key that would cost her something.
import extra/term_ui as ui
import extra/tui { Style }
import ./app { App }
import ./generator { Level }

// Draws the question that's open, if any, and takes the next key as its answer.
pub fn show(edit app: App, window_rows: Size) {
  question = app.question else return
  (title, cost) = match question {
    :quit => ("Quit?", "You'd lose {lost_by_quitting(app)}.")
    :start(_, _) => ("Start a new puzzle?", "You'd lose {work_in_play(app)}.")
    :tip => ("Take a tip?", "A tip limits this challenge to ★.")
  }

  ui.dialog("question", title, width: :fixed(60), () => {
    ui.column(gap: 1, padding: (1, 0), () => {
      ui.text(cost, style: Style { color: :yellow })
      ui.label("Press y to go ahead, or any other key to go back.", style: Style { dim: true })
    })

    if ui.is_pressed(:char('y')) { app.say_yes(window_rows) }
    ui.on_event(event => {
      // These quit, redraw and suspend, as they do everywhere.
      if event is not :key(_, _) or event is :key(:char('c' | 'l' | 'z'), :ctrl) { return false }

      app.say_no()
      true
    })
  })
}

fn work_in_play(app: App) -> Str {
  if app.game.kind is :challenge {
    "this puzzle's order and notebook"
  } else {
    "this puzzle's order"
  }
}

fn lost_by_quitting(app: App) -> Text {
  var losses = List<Str>()
  if app.game.is_under_way() { losses.push(work_in_play(app)) }
  if app.has_ticks() {
    has_stars = Level.all.any(level => app.best_stars(level) > 0)
    losses.push(if has_stars { "your ticks and stars" } else { "your ticks" })
  }

  losses.join(", and ")
}
