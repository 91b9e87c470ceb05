// These tests run the real main on a fake terminal. Time is simulated, so waiting takes no time.
import sockets { FakeSignals }
import system { FakeEnv, FakeLog, FakeStdin, FakeStdout }
import unix { FakeTerminal }

with Env = FakeEnv.new(),
  Log = FakeLog.new(),
  Signals = FakeSignals.new(),
  Stdin = FakeStdin { input: [], stays_open: true },
  Stdout, Console = FakeStdout.new(),
  Terminal = FakeTerminal.new()

test "q quits, and the terminal is put back" {
  // If the q were lost, the program would rightly keep running.
  run_as_written()
  Stdin.after(1s, " ")
  Stdin.after(2s, "q")
  expect main() == 0 and Terminal.mode is :normal
  expect Stdout.out.contains("How to play") and Stdout.out.contains("Lantern Lane")
}

test "Ctrl-C isn't a success" {
  run_as_written()
  Stdin.after(1s, "\x03")
  expect main() == 130
}

test "the terminal is put back after SIGTERM" {
  run_as_written()  // If the signal were lost, the program would rightly keep running.
  Signals.after(1s, :term)
  _ = main()
  expect Terminal.mode is :normal and Signals.exit_signal == :term
}

test "it says so if there's no terminal" {
  Terminal.attached = false
  expect main() == 1 and Log.lines.any(line => line.contains("can't use the terminal"))
}

test "the options choose the puzzle" {
  run_as_written()
  Env.arguments = ["--level", "3", "--puzzle", "42"]
  Stdin.after(1s, " ")
  Stdin.after(2s, "q")
  expect main() == 0 and Stdout.out.contains("Level 3: Central Station, puzzle 42")
  expect Stdout.out.contains("surapon") and Stdout.out.contains("tamokus")
}

test "play is practice, unless an option asks for a challenge" {
  run_as_written()
  is_challenge = each(false, true)
  if is_challenge { Env.arguments = ["--challenge"] }
  Stdin.after(1s, " ")
  Stdin.after(2s, "q")
  expect main() == 0 and Stdout.out.contains("Trials: 0") == is_challenge
}

test "a level that doesn't exist is refused" {
  Env.arguments = ["--level", each("0", "8")]
  expect main() == 2 and Log.lines.any(line => line.contains("--level must be 1 to 7"))
}
