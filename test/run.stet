// Types into the built program, PROGRAM, on a terminal of its own, and checks what it draws.
import exec
import net
import system
import tasks
import extra/tui

// Plays the program's output on `screen`, which is a terminal emulator, until that shows `text`.
fn wait_for(terminal: net.Conn, edit screen: tui.Pane, text: Str) {
  while not screen.frame(0).text().contains(text) {
    output = tasks.limit_waits(10s, () => terminal.next()) catch _ { none }
    _ = screen.push(output else panic("it didn't show {text}, but {screen.frame(0).text()}"))
  }
}

fn start(level: Int, puzzle: u32) -> exec.Child {
  program = Env.get("PROGRAM") else panic("PROGRAM isn't set")
  options = exec.Start {
    input: :terminal,
    output: :terminal,
    rows: 24,
    columns: 80,
    input_permit: exec.any_input(),
  }

  command: exec.Command = "{program} --level {level} --puzzle {puzzle}"
  :started(child) = exec.start(command, options) else panic("it didn't start")
  child
}

fn play_both_kinds() {
  child = start(1, u32(Random.below(100_000)))
  terminal = Exec.stream(child, :input) else panic("it has no terminal")
  var screen = tui.Pane.new(80, 24, 0)
  wait_for(terminal, edit screen, "How to play")
  terminal.add(" j ".bytes)
  wait_for(terminal, edit screen, "Space put down")

  // Go to the largest level, whose nine rows take at most eight tips.
  terminal.add("njjjjjj\rtttttttt".bytes)
  wait_for(terminal, edit screen, "Level 7")
  wait_for(terminal, edit screen, "Solved with")

  // In a challenge, a ninth t runs the order that the eighth tip makes.
  terminal.add("nc\r".bytes)
  wait_for(terminal, edit screen, "Trials: 0")
  terminal.add("t".bytes)
  wait_for(terminal, edit screen, "A tip limits this challenge to ★.")
  terminal.add("y".bytes)
  wait_for(terminal, edit screen, "Not tried yet.")
  terminal.add("tttttttt".bytes)
  wait_for(terminal, edit screen, "Solved in")
  terminal.add("b".bytes)
  wait_for(terminal, edit screen, "0  A B C D E F G")
  terminal.add("q".bytes)
  wait_for(terminal, edit screen, "You'd lose your ticks and stars.")
  terminal.add("y".bytes)

  // Read to the end, since it can't end while the terminal's buffer is full.
  while tasks.limit_waits(10s, () => terminal.next()) is not none {}
  if not exec.wait_for_end(child) is :exited(0) { panic("it didn't end cleanly") }
}

// Level 7, puzzle 2692162000 takes over a second to make, so these keys wait and are read together.
fn type_while_a_puzzle_is_made() {
  child = start(6, 2692161999)
  terminal = Exec.stream(child, :input) else panic("it has no terminal")
  var screen = tui.Pane.new(80, 24, 0)
  wait_for(terminal, edit screen, "How to play")
  terminal.add(" nj".bytes)
  wait_for(terminal, edit screen, "New puzzle")
  for key in ["\r", "n", "\x1b", "j", " "] {
    terminal.add(key.bytes)
    _ = tasks.sleep(150ms)
  }

  wait_for(terminal, edit screen, "↕ A")
  wait_for(terminal, edit screen, "Level 7: The Whole City, puzzle 2692162000")
  _ = take child
}

// Until its first puzzle is made, the program leaves the terminal in line mode.
fn type_before_the_first_screen() {
  child = start(7, 2692162000)
  terminal = Exec.stream(child, :input) else panic("it has no terminal")
  var screen = tui.Pane.new(80, 24, 0)
  terminal.add("\rj\r".bytes)
  wait_for(terminal, edit screen, "↕ A")
  _ = take child
}

fn main() {
  play_both_kinds()
  type_before_the_first_screen()
  type_while_a_puzzle_is_made()
}
