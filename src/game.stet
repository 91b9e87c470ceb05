// One puzzle in play. This module knows nothing about the screen.
import ./effects { Effect }
import ./history { Event, Origin }
import ./puzzle { Puzzle, reproduces }

pub type Direction = earlier | later

// `timeline` is the player's order. She's looking at the city after its first `step` events, and
// the last of those is the one that she can pick up. `followed` is the position of the word whose
// whole story is shown. Tips have told her the first `revealed` events of the real history.
pub type Game {
  pub readonly puzzle: Puzzle,
  pub readonly timeline: List<Event>,
  pub readonly step: Size = 0,
  pub readonly is_holding: Bool = false,
  pub readonly followed: Size = 0,
  pub readonly tips_taken: Size = 0,
  revealed: Size = 0,
}
  // No card or late word is ever lost or doubled.
  claim is_permutation(@timeline, @puzzle.history)
  claim @step <= @timeline.size and (@step >= 1 or not @is_holding)

pub fn Game.new(take puzzle: Puzzle) -> Game {
  claim not reproduces(result.timeline, result.puzzle.entries)

  Game { timeline: puzzle.dealt, puzzle }
}

pub fn Game.is_won(self) -> Bool {
  claim result == reproduces(@timeline, @puzzle.entries)

  @puzzle.is_solved_by(@timeline)
}

// The event at the current step, or none at the earlier glossary.
pub fn Game.current_event(self) -> read Event? { @timeline.get(@step - 1) }

// What the current step does to a word.
pub fn Game.effect_on(self, origin: Origin) -> Effect {
  effects.effect_at(@step, @timeline, origin)
}

pub fn Game.pick_up_or_put_down(edit self) { @is_holding = not @is_holding and @step >= 1 }

// Steps through time, and takes along the event that she's holding. It stops at either end.
pub fn Game.move(edit self, direction: Direction) {
  // Only looking never changes the order.
  claim if not old @is_holding { @timeline == old @timeline }

  next = if direction is :earlier { @step - 1 } else { @step + 1 }
  first = if @is_holding { 1 } else { 0 }
  if not first <= next <= @timeline.size { return }

  if @is_holding {
    @timeline.swap(@step - 1, next - 1)

    // She lets go at a win, so that one key too many can't spoil it.
    if @puzzle.is_solved_by(@timeline) { @is_holding = false }
  }

  @step = next
}

pub fn Game.move_to_end(edit self, direction: Direction) {
  was_holding = @is_holding
  for _ in 0..@timeline.size {
    if @is_holding == was_holding { @move(direction) }
  }
}

// Follows the word this far down the glossary, or up it, and goes around at the ends.
pub fn Game.follow_another(edit self, distance: Int) {
  @followed = (@followed + distance).floor_mod(@puzzle.entries.size)
}

// Finds the first place where her timeline departs from the real history, and moves the real event
// there. Once she has won, there's nothing to tell.
pub fn Game.take_tip(edit self) {
  // A tip never spoils a win. Before one, it puts one more event right, and keeps those before it.
  claim if (old self).is_won() { @timeline == old @timeline }
  claim if not (old self).is_won() {
    every right in 0..@timeline.size {
      if (old @timeline)[..right] == @puzzle.history[..right] {
        @timeline[..right + 1] == @puzzle.history[..right + 1]
      }
    }
  }

  if @is_won() { return }

  real = @puzzle.history
  var place = 0
  while @timeline[place] == real[place] { place += 1 }

  from = @timeline[place..].find(real[place]) else panic("the timeline has every event")
  event = @timeline.remove(place + from)
  @timeline.insert(place, event)
  @step = place + 1
  @is_holding = false
  @revealed = max(@revealed, place + 1)
  @tips_taken += 1
}

// Tells whether a tip has vouched for the event at this step, where it now stands.
pub fn Game.is_confirmed(self, step: Size) -> Bool {
  1 <= step <= @revealed and @timeline[step - 1] == @puzzle.history[step - 1]
}
