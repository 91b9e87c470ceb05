// The screen as a whole, and what each key does on the board.
import extra/term_ui as ui
import ./app { App }
import ./board
import ./dialogs
import ./keyboard { is_either_pressed, is_space_or_enter_pressed }
import ./layout
import ./questions
import ./status

// This runs again after every key, so the state is changed only inside a handler.
pub fn show(edit app: App) {
  ui.with_size((columns, rows) => {
    needed_rows = layout.rows_for_game(app.game)
    if columns < layout.columns or rows < needed_rows {
      ui.text(
        "Please make the window at least {layout.columns} by {needed_rows}, or press q to quit."
      )
      if ui.is_pressed(:char('q')) { ui.quit() }
    } else {
      // The instructions fill most of the screen, and scraps of the board would only clutter them.
      if app.dialog != :help {
        draw_play(app)
        handle_keys(edit app)
      }

      // A dialog is drawn even under a question, or it would forget how far it was scrolled.
      dialogs.show(edit app, rows)
      questions.show(edit app, rows)
    }
  })

  if app.has_quit { ui.quit() }
}

fn draw_play(app: App) {
  ui.row(height: :fill, () => {
    ui.spacer()
    ui.column(width: :fixed(layout.columns), () => {
      ui.canvas(height: :at_most(layout.spaced_board_rows(app.game)), (edit frame) => {
        board.draw(edit frame, app)
      })

      status.draw(app.game)
    })

    ui.spacer()
  })
}

fn handle_keys(edit app: App) {
  if is_either_pressed(:up, :char('k')) { app.play(:move(:earlier)) }
  if is_either_pressed(:down, :char('j')) { app.play(:move(:later)) }
  if is_either_pressed(:home, :char('g')) { app.play(:move_to_end(:earlier)) }
  if is_either_pressed(:end, :char('G')) { app.play(:move_to_end(:later)) }
  if is_either_pressed(:left, :char('h')) { app.play(:follow_another(-1)) }
  if is_either_pressed(:right, :char('l')) { app.play(:follow_another(1)) }
  if ui.is_pressed(:char('w')) { app.play(:follow_next_wrong) }
  if is_space_or_enter_pressed() { app.play(:pick_up_or_put_down) }
  if ui.is_pressed(:char('r')) { app.play(:run) }
  if ui.is_pressed(:char('t')) { app.request_tip() }
  if ui.is_pressed(:char('b')) { app.open_notebook() }
  if ui.is_pressed(:char('n')) { app.open_levels() }
  if ui.is_pressed(:char('?')) { app.open_help() }
  if ui.is_pressed(:char('q')) { app.request_quit() }
}
