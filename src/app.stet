// The state of the interface: which puzzle is in play, and what the player is looking at.
import ./game { Game, Kind }
import ./generator { Level }
import ./layout
import ./score { Stars }

// `levels` and `notebook` hold the line that's highlighted. The kind is for the next puzzle.
pub type Dialog = help | levels(Level, Kind) | notebook(Size)

// Something that would cost her, and waits for her yes. It's asked on top of any dialog.
pub type Question = quit | start(Level, Kind) | tip

// `solved` has the levels at which she has won and moved on, since the program started, and `stars`
// has the best of her challenges among those wins.
pub type App {
  pub readonly level: Level,
  pub readonly seed: u32,
  pub game: Game,
  pub dialog: Dialog? = none,
  pub readonly question: Question? = none,
  pub readonly has_quit: Bool = false,
  solved: Set<Level> = Set(),
  stars: Map<Level, Stars> = Map(),
}

pub fn App.new(level: Level, seed: u32, kind: Kind = :practice) -> App {
  App { level, seed, game: Game.new(generator.generate(level, seed), kind) }
}

// A tick outlasts its winning order.
pub fn App.has_solved(self, level: Level) -> Bool {
  claim if @game.counts_trials() { result == @solved.has(level) }
  claim if level == @level and @game.score() is not none { result }
  claim if level == @level and @game.is_puzzle_won { result }

  @solved.has(level) or (level == @level and @game.is_puzzle_won)
}

pub fn App.has_ticks(self) -> Bool { Level.all.any(level => @has_solved(level)) }

pub fn App.best_stars(self, level: Level) -> Stars {
  earlier = @stars.get(level) else 0
  if level == @level and @game.score() is some(score) {
    max(earlier, score.stars())
  } else {
    earlier
  }
}

// After a win, the next level is offered. The last one has no end of puzzles.
pub fn App.open_levels(edit self) {
  // The offer doesn't give away an order that she hasn't run.
  claim if @game.counts_trials() { @dialog == :levels(@level, :challenge) }

  next = Level.all.get(Int(@level) + 1) else @level
  @dialog = :levels(if @game.order_wins() { next } else { @level }, @game.kind)
}

// Only a challenge has a notebook. It opens on the newest line.
pub fn App.open_notebook(edit self) {
  if @game.kind is :challenge { @dialog = :notebook(@game.trials()) }
}

pub fn App.request_quit(edit self) {
  // She's asked just when she has something to lose, and asking changes nothing else.
  claim if (old self).game.is_under_way() or any level: Level { (old self).has_solved(level) } {
    identical(self, App { ..old self, question: :quit })
  } else {
    @has_quit and @question == old @question
  }

  if @game.is_under_way() or @has_ticks() { @question = :quit } else { @has_quit = true }
}

// A level that's too tall for the window is refused with no question.
pub fn App.request_start(edit self, level: Level, kind: Kind, window_rows: Size) {
  claim if window_rows < layout.rows_for_level(level) {
    identical(self, old self)
  } else if (old self).game.is_under_way() {
    identical(self, App { ..old self, question: :start(level, kind) })
  } else {
    @level == level and @seed == (old @seed) +% 1 and @game.kind == kind and @question is none
  }

  if @game.is_under_way() and layout.rows_for_level(level) <= window_rows {
    @question = :start(level, kind)
  } else {
    @start(level, kind, window_rows)
  }
}

// She's asked before the tip runs her order, so the question doesn't tell her whether that wins.
pub fn App.request_tip(edit self) {
  claim if (old self).game.counts_trials() and (old self).game.tips_taken == 0 {
    identical(self, App { ..old self, question: :tip })
  } else {
    @question == old @question
  }

  if @game.counts_trials() and @game.tips_taken == 0 { @question = :tip } else { @game.take_tip() }
}

// The window may have shrunk since she was asked.
pub fn App.say_yes(edit self, window_rows: Size) {
  match @question.take() {
    none => {}
    some(:quit) => @has_quit = true
    some(:start(level, kind)) => @start(level, kind, window_rows)
    some(:tip) => @game.take_tip()
  }
}

pub fn App.say_no(edit self) {
  claim identical(self, App { ..old self, question: none })

  @question = none
}

// Leaves this puzzle for the one with the next number, which wraps around. A level that's too tall
// for the window is refused.
fn App.start(edit self, level: Level, kind: Kind, window_rows: Size) {
  claim if layout.rows_for_level(level) <= window_rows {
    @level == level
      and @seed == (old @seed) +% 1
      and @game.kind == kind
      and @game.trials() == 0
      and @game.tips_taken == 0
  } else {
    identical(self, old self)
  }

  // She never gives up her puzzle for one that the window can't show.
  claim identical(self, old self) or layout.rows_for_game(@game) <= window_rows

  // Moving on neither loses a tick or a star, nor earns one.
  claim every other: Level {
    @has_solved(other) == (old self).has_solved(other)
      and @best_stars(other) == (old self).best_stars(other)
  }

  if window_rows < layout.rows_for_level(level) { return }

  if @has_solved(@level) { @solved.add(@level) }
  @stars[@level] = @best_stars(@level)
  self = App { ..App.new(level, @seed +% 1, kind), solved: @solved, stars: @stars }
}
