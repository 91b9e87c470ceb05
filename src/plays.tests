// Games to start from, and ways to play them by keys, which several subjects' tests share.
// From the deal, these carry the first card to the end, which wins the sample.
import ./app { App }
import ./history { Event }
import ./puzzle { Puzzle }
import ./samples { sample_puzzle }
import ./screens { screen_of }

pub const winning_keys = "j jjj"

// Practice with this puzzle, which stands in for level 1, puzzle 1.
pub fn app_playing(puzzle: Puzzle) -> App { App.with_puzzle(puzzle, :lane, 1) }

pub fn sample_app() -> App { app_playing(sample_puzzle()) }

pub fn sample_screen(keys: Str, size: (Int, Int) = (80, 24)) -> Text {
  var app = sample_app()
  screen_of(edit app, keys, size)
}

// Carries each row up to its place, and puts it down. She mustn't be holding one, or have won.
pub fn arrange(edit app: App, order: [Event]) {
  for to, event in order {
    from = app.game.timeline.find(event) else panic("it's one of her rows")
    if from != to {
      _ = screen_of(edit app, "g{"j".repeat(from + 1)} {"k".repeat(from - to)} ")
    }
  }
}

// Arranges an order such as "B lift A", runs it and returns the screen.
pub fn run_order(edit app: App, order: Str) -> Text {
  events: List<Event> = order.words().map(name => {
    if name.size == 1 { app.game.puzzle.dealt[name[0] - 'A'] } else { Event.arrival(name) }
  })

  arrange(edit app, events)
  screen_of(edit app, "r")
}

pub fn after_two_trials() -> App {
  var app = App.new(:lane, 291, :challenge)
  for order in ["B A C", "B C A"] { _ = run_order(edit app, order) }
  app
}
