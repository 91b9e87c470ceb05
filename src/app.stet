// The state of the interface: which puzzle is in play, and what the player is looking at. The
// screens read its fields, and change it only by its methods.
import ./game { Direction, Game, Kind }
import ./generator { Level }
import ./layout
import ./puzzle { Puzzle }
import ./score { Stars }

// `levels` and `notebook` hold the line that's highlighted. The kind is for the next puzzle.
pub type Dialog = help | levels(Level, Kind) | notebook(Size)

// Something that would cost her, and waits for her yes. It's asked on top of any dialog.
pub type Question = quit | start(Level, Kind) | tip

// What she can do to the puzzle in play. Each is the method of Game that has its name.
pub type Action =
  | move(Direction)
  | move_to_end(Direction)
  | pick_up_or_put_down
  | follow_another(distance: Int)
  | follow_next_wrong
  | run
  | bring_back(number: Size)
  | take_tip

// `ticks` has each level at which she has won since the program started, this puzzle included, with
// her best stars there. A win in practice earns none.
pub type App {
  pub readonly level: Level,
  pub readonly seed: u32,
  pub readonly game: Game,
  pub readonly dialog: Dialog? = none,
  pub readonly question: Question? = none,
  pub readonly has_quit: Bool = false,
  ticks: Map<Level, Stars> = Map(),
}
  // A win is recorded at once.
  claim if @game.is_puzzle_won { @ticks.has(@level) }
  claim if @game.score() is some(score) {
    @ticks.get(@level) is some(best) and best >= score.stars()
  }
  // Only a win ticks a level, and nothing takes a tick away.
  claim every method {
    every level: Level {
      @has_solved(level)
        == ((old self).has_solved(level) or (level == @level and @game.is_puzzle_won))
    }
  }
  // A level has the best stars that she has earned there.
  claim every method {
    every level: Level {
      @best_stars(level)
        == if level == @level and @game.score() is some(score) {
          max((old self).best_stars(level), score.stars())
        } else {
          (old self).best_stars(level)
        }
    }
  }

pub fn App.new(level: Level, seed: u32, kind: Kind = :practice) -> App {
  App.with_puzzle(generator.generate(level, seed), level, seed, kind)
}

// Tests use this to play a puzzle that no number gives.
pub fn App.with_puzzle(
  take puzzle: Puzzle,
  level: Level,
  seed: u32,
  kind: Kind = :practice,
) -> App {
  claim not result.has_ticks()

  App { level, seed, game: Game.new(puzzle, kind) }
}

pub fn App.has_solved(self, level: Level) -> Bool {
  claim if level == @level and @game.is_puzzle_won { result }

  @ticks.has(level)
}

pub fn App.has_ticks(self) -> Bool { not @ticks.is_empty() }

pub fn App.best_stars(self, level: Level) -> Stars { @ticks.get(level) else 0 }

// The puzzle in play changes only here, so this is the one place where a tick or a star is earned.
pub fn App.play(edit self, action: Action) {
  match action {
    :move(direction) => @game.move(direction)
    :move_to_end(direction) => @game.move_to_end(direction)
    :pick_up_or_put_down => @game.pick_up_or_put_down()
    :follow_another(distance) => @game.follow_another(distance)
    :follow_next_wrong => @game.follow_next_wrong()
    :run => @game.run()
    :bring_back(number) => @game.bring_back(number)
    :take_tip => @game.take_tip()
  }

  if @game.is_puzzle_won {
    stars = if @game.score() is some(score) { score.stars() } else { 0 }
    edit best = @ticks.get_or_insert(@level, stars)
    best = max(best, stars)
  }
}

pub fn App.open_help(edit self) { @dialog = :help }

// After a win, the next level is offered. The last one has no end of puzzles.
pub fn App.open_levels(edit self) {
  // The offer doesn't give away an order that she hasn't run.
  claim if @game.counts_trials() { @dialog == :levels(@level, :challenge) }

  next = Level.all.get(Int(@level) + 1) else @level
  @dialog = :levels(if @game.order_wins() { next } else { @level }, @game.kind)
}

pub fn App.highlight_level(edit self, level: Level) {
  some(:levels(_, kind)) = @dialog else panic("the list of levels is open")
  @dialog = :levels(level, kind)
}

pub fn App.switch_next_kind(edit self) {
  some(:levels(level, kind)) = @dialog else panic("the list of levels is open")
  @dialog = :levels(level, if kind is :practice { :challenge } else { :practice })
}

// Only a challenge has a notebook. It opens on the newest line.
pub fn App.open_notebook(edit self) {
  if @game.kind is :challenge { @dialog = :notebook(@game.trials()) }
}

pub fn App.highlight_order(edit self, number: Size) { @dialog = :notebook(number) }

pub fn App.close_dialog(edit self) { @dialog = none }

pub fn App.request_quit(edit self) {
  // She's asked just when she has something to lose, and asking changes nothing else.
  claim if (old self).game.is_under_way() or any level: Level { (old self).has_solved(level) } {
    identical(self, App { ..old self, question: :quit })
  } else {
    @has_quit and @question == old @question
  }

  if @game.is_under_way() or @has_ticks() { @question = :quit } else { @has_quit = true }
}

// A level that's too tall for the window is refused with no question.
pub fn App.request_start(edit self, level: Level, kind: Kind, window_rows: Size) {
  claim if window_rows < layout.rows_for_level(level) {
    identical(self, old self)
  } else if (old self).game.is_under_way() {
    identical(self, App { ..old self, question: :start(level, kind) })
  } else {
    @level == level and @seed == (old @seed) +% 1 and @game.kind == kind and @question is none
  }

  if @game.is_under_way() and layout.level_fits(level, window_rows) {
    @question = :start(level, kind)
  } else {
    @start(level, kind, window_rows)
  }
}

// She's asked before the tip runs her order, so the question doesn't tell her whether that wins.
pub fn App.request_tip(edit self) {
  claim if (old self).game.counts_trials() and (old self).game.tips_taken == 0 {
    identical(self, App { ..old self, question: :tip })
  } else {
    @question == old @question
  }

  if @game.counts_trials() and @game.tips_taken == 0 { @question = :tip } else { @play(:take_tip) }
}

// The window may have shrunk since she was asked.
pub fn App.say_yes(edit self, window_rows: Size) {
  match @question.take() {
    none => {}
    some(:quit) => @has_quit = true
    some(:start(level, kind)) => @start(level, kind, window_rows)
    some(:tip) => @play(:take_tip)
  }
}

pub fn App.say_no(edit self) {
  claim identical(self, App { ..old self, question: none })

  @question = none
}

// Leaves this puzzle for the one with the next number, which wraps around. A level that's too tall
// for the window is refused.
fn App.start(edit self, level: Level, kind: Kind, window_rows: Size) {
  claim if layout.rows_for_level(level) <= window_rows {
    @level == level
      and @seed == (old @seed) +% 1
      and @game.kind == kind
      and @game.trials() == 0
      and @game.tips_taken == 0
  } else {
    identical(self, old self)
  }

  // She never gives up her puzzle for one that the window can't show.
  claim identical(self, old self) or layout.rows_for_game(@game) <= window_rows

  // Moving on neither loses a tick or a star, nor earns one.
  claim every other: Level {
    @has_solved(other) == (old self).has_solved(other)
      and @best_stars(other) == (old self).best_stars(other)
  }

  if not layout.level_fits(level, window_rows) { return }

  self = App { ..App.new(level, @seed +% 1, kind), ticks: @ticks }
}
