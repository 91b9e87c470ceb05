// How large a window the game needs.
import ./game { Game }
import ./generator { Level }

pub const columns = 80

// These come below the board.
pub const status_rows = 2
pub const keys_rows = 1

// The title, two headings, and the timeline's row for the earlier glossary.
const fixed_board_rows = 4

// Where there's room for all of them, a blank row follows the title, the timeline and the glossary.
const blank_board_rows = 3

// The rows that the board takes if it has no blank ones.
fn board_rows(game: Game) -> Int {
  fixed_board_rows + game.timeline.size + game.puzzle.entries.size
}

pub fn spaced_board_rows(game: Game) -> Int { board_rows(game) + blank_board_rows }

pub fn rows_for_game(game: Game) -> Int { board_rows(game) + status_rows + keys_rows }

// A late word has a row in the timeline, and another in the glossary.
pub fn rows_for_level(level: Level) -> Int {
  fixed_board_rows + level.cards + level.old_words + 2 * level.late_words + status_rows + keys_rows
}

// The list of levels can't be seen in a window that's too narrow, so only the height is in doubt.
pub fn level_fits(level: Level, window_rows: Size) -> Bool { rows_for_level(level) <= window_rows }
