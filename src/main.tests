// These tests run the real main on a fake terminal. Time is simulated, so waiting takes no time.
import random
import sockets { FakeSignals }
import system { FakeEnv, FakeLog, FakeStdin, FakeStdout }
import tasks
import unix { FakeTerminal }
import extra/tui
import ./keystrokes {
  ctrl_c, ctrl_j, ctrl_l, down, end, enter, escape, home, page_down, right, tab, up,
}
import ./screens { has_line, order_on }

with Env = FakeEnv.new(),
  Log = FakeLog.new(),
  Signals = FakeSignals.new(),
  Stdin = FakeStdin { input: [], stays_open: true },
  Stdout, Console = FakeStdout.new(),
  Terminal = FakeTerminal.new()

test "q quits, and the terminal is put back" {
  // If the q were lost, the program would rightly keep running.
  run_as_written()
  Stdin.after(1s, " ")
  Stdin.after(2s, "q")
  expect main() == 0 and Terminal.mode is :normal
  expect Stdout.out.contains("How to play") and Stdout.out.contains("Lantern Lane")
}

test "Ctrl-C isn't a success" {
  run_as_written()
  Stdin.after(1s, ctrl_c)
  expect main() == 130
}

test "the terminal is put back after SIGTERM" {
  run_as_written()  // If the signal were lost, the program would rightly keep running.
  Signals.after(1s, :term)
  _ = main()
  expect Terminal.mode is :normal and Signals.exit_signal == :term
}

test "it says so if there's no terminal" {
  Terminal.attached = false
  expect main() == 1 and Log.lines.any(line => line.contains("can't use the terminal"))
}

test "the options choose the puzzle" {
  run_as_written()
  Env.arguments = ["--level", "3", "--puzzle", "42"]
  Stdin.after(1s, " ")
  Stdin.after(2s, "q")
  expect main() == 0 and Stdout.out.contains("Level 3: Central Station, puzzle 42")
  expect Stdout.out.contains("surapon") and Stdout.out.contains("tamokus")
}

test "play is practice, unless an option asks for a challenge" {
  run_as_written()
  is_challenge = each(false, true)
  if is_challenge { Env.arguments = ["--challenge"] }
  Stdin.after(1s, " ")
  Stdin.after(2s, "q")
  expect main() == 0 and Stdout.out.contains("Trials: 0") == is_challenge
}

test "a level that doesn't exist is refused" {
  Env.arguments = ["--level", each("0", "8")]
  expect main() == 2 and Log.lines.any(line => line.contains("--level must be 1 to 7"))
}

test "a puzzle number that's out of range is refused" {
  Env.arguments = ["--puzzle", each("4294967296", "-1")]
  expect main() == 2
  expect Log.lines.any(line => line.contains("--puzzle must be from 0 to 4294967295"))
}

test "--help lists every option, and exits with status 0" {
  Env.arguments = ["--help"]

  // Reading the options ends the program, which would end the test too if it weren't in a task.
  tasks.each_index(1, _ => { _ = main() })
  expect tasks.Exit.quit.calls.map(call => call.args.code) == [0]
  for option in ["--level", "--puzzle", "--challenge"] { expect Stdout.out.contains(option) }
}

const leave_full_screen = "\x1b[?1049l"

// Runs the program, and sends it each of these at once, with a gap between them. Returns its last
// screen, or none if the keys made it quit.
fn play(arguments: Str, bursts: [Str], gap: Duration = 200ms) -> tui.Frame? {
  Env.arguments = arguments.words().map(word => "{word}")
  Stdout.out = []
  Stdin.scheduled = []
  for at, burst in bursts { Stdin.after(1s + gap * at, burst) }
  Stdin.after(3s + gap * bursts.size, ctrl_c)
  if main() == 0 { return none }

  drawn = Stdout.out.find_bytes(leave_full_screen) else panic("the screen wasn't put back")
  var pane = tui.Pane.new(Terminal.columns, Terminal.rows, 0)
  _ = pane.push(Stdout.out[..drawn])
  pane.frame(0)
}

fn last_screen(arguments: Str, bursts: [Str]) -> Text {
  play(arguments, bursts)?.text() else panic("it quit")
}

const docks_challenge = "--level 4 --puzzle 83 --challenge"

test "Esc leaves the list of levels, even with keys right behind it" {
  run_as_written()
  screen = last_screen(docks_challenge, [" ", "j jrn", "{escape}{down} "])
  expect screen.contains("puzzle 83") and order_on(screen) == "B A C D E lift"
  expect screen.contains("↕ C") and screen.contains("1 of 7") and screen.contains("Trials: 1")
  expect not screen.contains("╭")
}

test "Esc leaves the notebook, even with keys right behind it" {
  run_as_written()
  screen = last_screen(docks_challenge, [" ", "j jr j b", "{escape}k "])
  expect order_on(screen) == "B C A D E lift" and screen.contains("↕ C")
  expect screen.contains("Not tried yet") and has_line(screen, "Trials: 1")
}

const typed_keys = [
  escape,
  up,
  down,
  right,
  home,
  end,
  page_down,
  enter,
  tab,
  " ",
  "j",
  "k",
  "g",
  "r",
  "t",
  "w",
  "b",
  "n",
  "c",
  "?",
  "q",
  "y",
  "Y",
]

// The window is short, so that the instructions scroll and the levels that are slow to make are
// refused.
fn expect_same_at_any_speed(keys: [Str]) {
  Terminal.rows = 17
  arguments = "--puzzle 291 --challenge"
  slowly = play(arguments, keys)?.runs()
  for gap in [0ms, 20ms] { expect play(arguments, keys, gap)?.runs() == slowly }
}

test "on every screen, Esc and the key after it do the same at any speed" {
  run_as_written()
  set_time_limit(120s)
  keys: List<Str> = [" ", "j jr j", each("", "?", "n", "b", "q"), escape, each(typed_keys)]
  expect_same_at_any_speed(keys)
}

test "any keys do the same at any speed" {
  run_as_written()
  set_time_limit(120s)
  var rng = random.new(each(0..100))
  expect_same_at_any_speed(List.filled_by(40, _ => typed_keys[rng.below(typed_keys.size)]))
}

test "on every screen, Enter counts if the terminal was in line mode, and made it a line feed" {
  run_as_written()
  opener = each("", "?", "nk", "bk")
  expect last_screen(docks_challenge, [" j jr", opener, ctrl_j])
    == last_screen(docks_challenge, [" j jr", opener, enter])
}

test "q and y quit with status 0, and Ctrl-C quits without asking or answering" {
  run_as_written()
  (keys, status) = each(("qy", u8(0)), (ctrl_c, u8(130)), ("q{ctrl_c}", u8(130)))
  Env.arguments = ["--level", "4", "--puzzle", "83", "--challenge"]
  Stdin.after(1s, " j jr")
  Stdin.after(2s, keys)
  expect main() == status and Terminal.mode is :normal
}

test "q quits with status 0 and no question, once her order is back at the deal" {
  run_as_written()
  expect play("--puzzle 42", [" ", "jj jk ", "q"]) is none
}

test "Ctrl-L leaves a question open, and a digit says no" {
  run_as_written()
  keys: List<Str> = [" ", "j j", "nk", enter, "j jq", ctrl_l]
  expect last_screen("--puzzle 42", keys)
    .contains("You'd lose this puzzle's order, and your ticks.")

  board = last_screen("--puzzle 42", keys + ["5"])
  expect board.contains("puzzle 43") and not board.contains("╭")
  expect order_on(board) == "B A C" and board.contains("↕ A") and board.contains("3 of 5")
}
