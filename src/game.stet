// One puzzle in play. This module knows nothing about the screen.
import ./effects { Effect }
import ./history { Event, Origin }
import ./puzzle { Puzzle, reproduces }
import ./score { Score }

pub type Direction = earlier | later
pub type Kind = practice | challenge

// `timeline` is the player's order. She's looking at the city after its first `step` events, and
// the last of those is the one that she can pick up. `followed` is the position of the word whose
// whole story is shown. Tips have told her the first `revealed` events of the real history.
//
// `is_puzzle_won` stays true whatever she does with her order afterward. In a challenge, `notebook`
// has the orders that she has tried, oldest first. It and `tips_taken` make up her score, so both
// stop at the win. Practice has no score, and goes on counting tips.
pub type Game {
  pub readonly puzzle: Puzzle,
  pub readonly kind: Kind,
  pub readonly timeline: List<Event>,
  pub readonly step: Size = 0,
  pub readonly is_holding: Bool = false,
  pub readonly followed: Size = 0,
  pub readonly tips_taken: Size = 0,
  revealed: Size = 0,
  pub readonly notebook: List<List<Event>>,
  pub readonly is_puzzle_won: Bool = false,
}
  // No card or late word is ever lost or doubled.
  claim is_permutation(@timeline, @puzzle.history)
  claim @step <= @timeline.size and (@step >= 1 or not @is_holding)
  claim @followed < @puzzle.entries.size and @revealed <= @timeline.size
  // Nothing that she does changes the puzzle itself, or the kind of play.
  claim every method { @puzzle == old @puzzle }
  claim every method { @kind == old @kind }
  // With nothing held, only a tip or the notebook changes the order.
  claim every pub method except [take_tip, bring_back] {
    if not old @is_holding { @timeline == old @timeline }
  }
  // The notebook starts with the deal, and has whole orders, once each.
  claim @notebook.size >= 1 and @notebook[0] == @puzzle.dealt
  claim every order in @notebook { is_permutation(order, @puzzle.history) }
  claim every at, order in @notebook { not @notebook[..at].has(order) }
  // A challenge is won just when she has run a winning order, and that was her last trial.
  claim every at, order in @notebook {
    reproduces(order, @puzzle.entries)
      == (@kind is :challenge and @is_puzzle_won and at == @notebook.size - 1)
  }
  // Nothing but a run, or the one that a tip begins with, costs a trial or wins a challenge.
  claim every pub method except [run, take_tip] {
    @notebook == old @notebook and @score() == (old self).score()
  }
  claim every method except [take_tip] { @tips_taken == old @tips_taken }
  // A win is hers at once and for good, and only an order that wins gives her one.
  claim if @kind is :practice and reproduces(@timeline, @puzzle.entries) { @is_puzzle_won }
  claim every method { @is_puzzle_won == (old @is_puzzle_won or @order_wins()) }
  // Nothing is counted in practice, and a challenge's result is fixed at the win.
  claim every method {
    if old @kind == :practice or old @is_puzzle_won {
      @notebook == old @notebook and @score() == (old self).score()
    }
  }

// The event at step `from` is now at step `to`, and the others are still in their order.
pub spec fn is_carried(before: [Event], from: Int, after: [Event], to: Int) -> Bool {
  1 <= from <= before.size
    and 1 <= to <= after.size
    and after[to - 1] == before[from - 1]
    and after.without(to - 1) == before.without(from - 1)
}

// She has carried the event that she was holding, or else has only looked.
pub spec fn moves_only_what_is_held(before: Game, after: Game) -> Bool {
  if before.is_holding {
    is_carried(before.timeline, before.step, after.timeline, after.step)
  } else {
    after.timeline == before.timeline and not after.is_holding
  }
}

// The order would win if she carried the event that she's at to this step.
spec fn wins_at(game: Game, step: Int) -> Bool {
  any order: List<Event> {
    is_carried(game.timeline, game.step, order, step) and reproduces(order, game.puzzle.entries)
  }
}

// She has held on to the event at no step where it would have won, other than where she began.
spec fn passes_no_win(before: Game, after: Game) -> Bool {
  every step in min(before.step, after.step)..=max(before.step, after.step) {
    if before.is_holding and step != before.step and wins_at(before, step) {
      step == after.step and not after.is_holding
    }
  }
}

// Her order has been run: it's in the notebook, once, and if it's right she has her score.
spec fn has_run(before: Game, after: Game) -> Bool {
  is_noted = if before.notebook.has(before.timeline) {
    after.notebook == before.notebook
  } else {
    after.notebook == before.notebook + [before.timeline]
  }

  is_noted
    and if reproduces(before.timeline, before.puzzle.entries) {
      after.score() is some(score) and score.tips == before.tips_taken
    } else {
      after.score() is none
    }
}

// After her whole timeline, the word at this position isn't as the later glossary spells it.
spec fn ends_up_wrong(game: Game, at: Int) -> Bool {
  game.puzzle.entries.get(at) is some(entry) and entry.origin.after(game.timeline) != entry.target
}

// How far down the glossary this position is from the followed word, going around at the end.
spec fn distance_to(game: Game, at: Int) -> Int {
  at - game.followed + if at < game.followed { game.puzzle.entries.size } else { 0 }
}

pub fn Game.new(take puzzle: Puzzle, kind: Kind = :practice) -> Game {
  claim result.puzzle == old puzzle and result.timeline == result.puzzle.dealt
  claim not reproduces(result.timeline, result.puzzle.entries)
  claim result.kind == kind and result.trials() == 0 and result.tips_taken == 0
  claim not result.is_puzzle_won

  Game { kind, timeline: puzzle.dealt, notebook: [puzzle.dealt], puzzle }
}

// Trials are counted in a challenge, until it's won. After that it plays as practice does.
pub fn Game.counts_trials(self) -> Bool {
  claim result
    == (@kind is :challenge and every order in @notebook { not reproduces(order, @puzzle.entries) })

  @kind is :challenge and not @is_puzzle_won
}

// The deal is free.
pub fn Game.trials(self) -> Size { @notebook.size - 1 }

// Tells whether the results of her order have to be kept from her.
pub fn Game.is_untried(self) -> Bool { @counts_trials() and not @notebook.has(@timeline) }

// Tells whether her order wins as it stands. In a challenge, she has to have run a winning order.
pub fn Game.order_wins(self) -> Bool {
  claim result == (reproduces(@timeline, @puzzle.entries) and not @is_untried())
  claim if result { @is_puzzle_won }

  not @counts_trials() and @puzzle.is_solved_by(@timeline)
}

// Only a challenge has a score, once it's won.
pub fn Game.score(self) -> Score? {
  claim (result is not none) == (@kind is :challenge and @is_puzzle_won)
  claim if result is some(score) {
    score.trials == @notebook.size - 1 and score.tips == @tips_taken
  }

  if @kind is :practice or not @is_puzzle_won { return none }

  Score { trials: @trials(), tips: @tips_taken }
}

// Tells whether leaving the puzzle would cost her some work.
pub fn Game.is_under_way(self) -> Bool {
  // It gives away nothing about an order that she hasn't run.
  claim if @is_untried() { result }

  not @is_puzzle_won and (@timeline != @puzzle.dealt or @trials() > 0 or @tips_taken > 0)
}

// The event at the current step, or none at the earlier glossary.
pub fn Game.current_event(self) -> read Event? { @timeline.get(@step - 1) }

// What the current step does to a word.
pub fn Game.effect_on(self, origin: Origin) -> Effect {
  effects.effect_at(@step, @timeline, origin)
}

// Makes this her order, and lets her see what it does. This is the one place where a puzzle is won.
fn Game.try_order(edit self, take order: List<Event>) {
  proved require is_permutation(order, @puzzle.history)

  if @counts_trials() { @notebook.push_unique(order) }
  if @puzzle.is_solved_by(order) { @is_puzzle_won = true }
  @timeline = order
}

// A new order is tried at once, unless that would cost her a trial.
fn Game.rearrange(edit self, take order: List<Event>) {
  proved require is_permutation(order, @puzzle.history)

  if @counts_trials() { @timeline = order } else { @try_order(order) }
}

pub fn Game.pick_up_or_put_down(edit self) {
  claim @timeline == old @timeline and @step == old @step
  claim if @step >= 1 { @is_holding != old @is_holding }

  @is_holding = not @is_holding and @step >= 1
}

// Steps through time, and takes along the event that she's holding. It stops at either end.
pub fn Game.move(edit self, direction: Direction) {
  claim moves_only_what_is_held(old self, self)
  claim @step == match direction {
    :earlier => max(old @step - 1, if old @is_holding { 1 } else { 0 })
    :later => min(old @step + 1, @timeline.size)
  }

  claim @is_holding
    == if @counts_trials() {
      old @is_holding
    } else {
      old @is_holding and not (@step != old @step and reproduces(@timeline, @puzzle.entries))
    }

  next = if direction is :earlier { @step - 1 } else { @step + 1 }
  first = if @is_holding { 1 } else { 0 }
  if not first <= next <= @timeline.size { return }

  if @is_holding {
    var order = copy @timeline
    order.swap(@step - 1, next - 1)
    @rearrange(order)

    // She lets go at a win, so that one key too many can't spoil it.
    if @order_wins() { @is_holding = false }
  }

  @step = next
}

pub fn Game.move_to_end(edit self, direction: Direction) {
  claim moves_only_what_is_held(old self, self)

  // She gets to the end, unless she lets go at a win on the way.
  claim if @is_holding == old @is_holding {
    @step == if direction is :later { @timeline.size } else if @is_holding { 1 } else { 0 }
  } else {
    reproduces(@timeline, @puzzle.entries)
  }

  // She lets go at the first win, except where that would give away an order that she hasn't run.
  claim if @counts_trials() {
    @is_holding == old @is_holding
  } else {
    passes_no_win(old self, self)
  }

  was_holding = @is_holding
  for moves in 0..@timeline.size {
    // Carrying a row several times comes to carrying it once.
    invariant moves_only_what_is_held(old self, self)
    invariant if @counts_trials() {
      @is_holding == was_holding
    } else {
      passes_no_win(old self, self)
    }

    // She can't win and still be holding the row.
    invariant if @is_holding == was_holding { @is_puzzle_won == old @is_puzzle_won }
    invariant if @is_holding != was_holding {
      reproduces(@timeline, @puzzle.entries)
    } else if direction is :later {
      @step >= moves
    } else {
      @step <= max(@timeline.size - moves, if was_holding { 1 } else { 0 })
    }

    if @is_holding == was_holding { @move(direction) }
  }
}

// Follows the word this far down the glossary, or up it, and goes around at the ends.
pub fn Game.follow_another(edit self, distance: Int) {
  claim identical(self, Game { ..old self, followed: @followed })

  @followed = (@followed + distance).floor_mod(@puzzle.entries.size)
}

// Follows the next word down the glossary that ends up wrong, and goes around at the end.
pub fn Game.follow_next_wrong(edit self) {
  claim identical(self, Game { ..old self, followed: @followed })

  // She moves only to a wrong word. If there's another, she gets to the nearest.
  claim @followed == old @followed or ends_up_wrong(self, @followed)
  claim every at in 0..@puzzle.entries.size {
    if not @is_untried() and at != old @followed and ends_up_wrong(self, at) {
      1 <= distance_to(old self, @followed) <= distance_to(old self, at)
    }
  }

  // Until she wins a challenge, she learns nothing about an order that she hasn't run.
  claim if @counts_trials() and not @notebook.has(@timeline) { identical(self, old self) }

  if @is_untried() { return }

  for distance in 1..@puzzle.entries.size {
    at = (@followed + distance) % @puzzle.entries.size
    if not @puzzle.entries[at].is_explained_by(@timeline) {
      @followed = at
      return
    }
  }
}

// Puts down what she's holding, and tries her order.
pub fn Game.run(edit self) {
  claim if (old self).counts_trials() {
    has_run(old self, self) and not @is_holding
  } else {
    identical(self, old self)
  }

  claim @timeline == old @timeline and @step == old @step and @followed == old @followed

  // She always gets to see the results, and a right order always wins.
  claim not @is_untried() and @order_wins() == reproduces(@timeline, @puzzle.entries)

  if not @counts_trials() { return }

  @is_holding = false
  if @is_untried() { @try_order(@timeline) }
}

// Goes back to the order on this line of a challenge's notebook.
pub fn Game.bring_back(edit self, number: Size) {
  require @kind is :challenge and number < @notebook.size

  claim @timeline == @notebook[number] and not @is_holding and not @is_untried()
  claim @step == old @step and @followed == old @followed

  @timeline = @notebook[number]
  @is_holding = false
}

// Finds the first place where her timeline departs from the real history, and moves the real event
// there. If her order wins, there's nothing to tell. So a tip shows whether it does, and in a
// challenge she has to run it first.
pub fn Game.take_tip(edit self) {
  spec was_right = reproduces(old @timeline, old @puzzle.entries)

  // A tip never spoils a win. Before one, it puts one more event right, and keeps those before it.
  claim if was_right { @timeline == old @timeline }
  claim if not was_right {
    every right in 0..@timeline.size {
      if (old @timeline)[..right] == @puzzle.history[..right] {
        @timeline[..right + 1] == @puzzle.history[..right + 1]
      }
    }
  }

  // It moves just the event that she ends up looking at.
  claim if not was_right {
    any from in 1..=@timeline.size { is_carried(old @timeline, from, @timeline, @step) }
  }

  // It runs the order that she had, and not the one that it makes.
  claim if (old self).counts_trials() { has_run(old self, self) }

  // It's counted if it moves a row, unless she already has her score.
  claim @tips_taken
    == old @tips_taken + if was_right or (old self).score() is not none { 0 } else { 1 }

  @run()
  if @order_wins() { return }

  real = @puzzle.history
  var place = 0
  while @timeline[place] == real[place] { place += 1 }

  from = @timeline[place..].find(real[place]) else panic("the timeline has every event")
  var order = copy @timeline
  event = order.remove(place + from)
  order.insert(place, event)
  @rearrange(order)
  @step = place + 1
  @is_holding = false
  @revealed = max(@revealed, place + 1)
  if @score() is none { @tips_taken += 1 }
}

// Tells whether a tip has vouched for the event at this step, where it now stands.
pub fn Game.is_confirmed(self, step: Size) -> Bool {
  1 <= step <= @revealed and @timeline[step - 1] == @puzzle.history[step - 1]
}
