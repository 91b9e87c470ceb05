// slang [--level N] [--puzzle N] [--challenge]
//
// Plays How the Slang Got That Way on the terminal, until the player quits.
import cli
import io
import screen_io { ScreenIo }
import terminal
import extra/term_ui as ui
import ./app { App }
import ./generator { Level }
import ./keyboard
import ./view

type LevelNumber = Int where 1 <= it <= Level.all.size

// A word puzzle: put a city's fashions in order, so that its words turn into their later slang.
data Options is cli.Cli {
  level: LevelNumber = 1,  // start at level N
  puzzle: u32?,            // play puzzle number N, and not a random one
  challenge: Bool,         // start a challenge, where every look at the result is counted
}

// A random puzzle's number is short enough to pass on to a friend.
const random_puzzles = 100_000

// How long the program has to finish after a signal such as SIGTERM.
const time_to_stop = 5s

// Takes over the terminal, runs the view until it ends, and then puts the terminal back.
fn run_on_screen(edit app: App) -> ui.Ending {
  (ending, received) = terminal.full_screen(time_to_stop, screen => with ScreenIo = screen.io() {
    ui.run(edit app, keyboard.options, (edit draft, edit provider) => with ui.View = edit provider {
      view.show(edit draft)
    })
  })

  // If a signal stopped the program, it exits by that signal once main has returned.
  if received is some(signal) { Signals.exit_with_signal(signal) }
  ending
}

fn main() -> u8 {
  options = cli.read<Options>("slang") catch e { return cli.report(e) }
  seed = options.puzzle else u32(Random.below(random_puzzles))
  var app = App.new(
    Level.all[options.level - 1],
    seed,
    if options.challenge { :challenge } else { :practice },
  )
  app.open_help()
  ending = run_on_screen(edit app) catch e {
    return io.report(1, "slang: can't use the terminal: {e}")
  }

  match ending {
    :quit => 0
    :interrupted => 130  // as a shell reports Ctrl-C
  }
}
