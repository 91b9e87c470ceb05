// The state of the interface: which puzzle is in play, and what the player is looking at.
import ./game { Game, Kind }
import ./generator { Level }
import ./layout

// `levels` and `notebook` hold the line that's highlighted.
pub type Dialog = help | levels(Level) | notebook(Size)

// `solved` has the levels at which she has won and moved on, since the program started.
pub type App {
  pub readonly level: Level,
  pub readonly seed: u32,
  pub game: Game,
  pub dialog: Dialog? = none,
  solved: Set<Level> = Set(),
}

pub fn App.new(level: Level, seed: u32, kind: Kind = :practice) -> App {
  App { level, seed, game: Game.new(generator.generate(level, seed), kind) }
}

pub fn App.has_solved(self, level: Level) -> Bool {
  @solved.has(level) or (level == @level and @game.is_won())
}

// After a win, the next level is offered. The last one has no end of puzzles.
pub fn App.open_levels(edit self) {
  next = Level.all.get(Int(@level) + 1) else @level
  @dialog = :levels(if @game.is_won() { next } else { @level })
}

// Only a challenge has a notebook. It opens on the newest line.
pub fn App.open_notebook(edit self) {
  if @game.kind is :challenge { @dialog = :notebook(@game.trials()) }
}

// Leaves this puzzle for the one with the next number, which wraps around. A level that's too tall
// for the window is refused.
pub fn App.start(edit self, level: Level, window_rows: Size) {
  claim if layout.rows_for_level(level) <= window_rows {
    @level == level and @seed == (old @seed) +% 1
  } else {
    identical(self, old self)
  }

  // She never gives up her puzzle for one that the window can't show.
  claim identical(self, old self) or layout.rows_for_game(@game) <= window_rows

  if window_rows < layout.rows_for_level(level) { return }

  if @game.is_won() { @solved.add(@level) }
  self = App { ..App.new(level, @seed +% 1), solved: @solved }
}
