// Types into the built program, PROGRAM, on a terminal of its own, and checks what it draws.
import exec
import net
import system
import tasks
import extra/tui

const columns = 80
const rows = 24

// The running program, and an emulator that its output is played on. Dropping this kills the
// program, so a check doesn't have to quit.
type Program { child: exec.Child, terminal: net.ConnId, screen: tui.Pane }

fn Program.start(level: Int, puzzle: u32) -> Program {
  path = Env.get("PROGRAM") else panic("PROGRAM isn't set")
  options = exec.Start {
    input: :terminal,
    output: :terminal,
    rows,
    columns,
    input_permit: exec.any_input(),
  }

  command: exec.Command = "{path} --level {level} --puzzle {puzzle}"
  :started(child) = exec.start(command, options) else panic("it didn't start")
  terminal = Exec.stream(child, :input) else panic("it has no terminal")
  Program { child, terminal, screen: tui.Pane.new(columns, rows, 0) }
}

fn Program.type_keys(self, keys: Str) { @terminal.add(keys.bytes) }

// Plays the program's output until the screen shows `text`.
fn Program.wait_for(edit self, text: Str) {
  while not @screen.frame(0).text().contains(text) {
    output = tasks.limit_waits(10s, () => @terminal.next()) catch _ { none }
    _ = @screen.push(output else panic("it didn't show {text}, but {@screen.frame(0).text()}"))
  }
}

fn Program.wait_for_clean_end(self) {
  // Read to the end, since it can't end while the terminal's buffer is full.
  while tasks.limit_waits(10s, () => @terminal.next()) is not none {}
  if not exec.wait_for_end(@child) is :exited(0) { panic("it didn't end cleanly") }
}

fn play_both_kinds() {
  var program = Program.start(1, u32(Random.below(100_000)))
  program.wait_for("How to play")
  program.type_keys(" j ")
  program.wait_for("Space put down")

  // Go to the largest level, whose nine rows take at most eight tips.
  program.type_keys("njjjjjj\rtttttttt")
  program.wait_for("Level 7")
  program.wait_for("Solved with")

  // In a challenge, a ninth t runs the order that the eighth tip makes.
  program.type_keys("nc\r")
  program.wait_for("Trials: 0")
  program.type_keys("t")
  program.wait_for("A tip limits this challenge to ★.")
  program.type_keys("y")
  program.wait_for("Not tried yet.")
  program.type_keys("tttttttt")
  program.wait_for("Solved in")
  program.type_keys("b")
  program.wait_for("0  A B C D E F G")
  program.type_keys("q")
  program.wait_for("You'd lose your ticks and stars.")
  program.type_keys("y")
  program.wait_for_clean_end()
}

// Level 7, puzzle 2692162000 takes over a second to make, so these keys wait and are read together.
fn type_while_a_puzzle_is_made() {
  var program = Program.start(6, 2692161999)
  program.wait_for("How to play")
  program.type_keys(" nj")
  program.wait_for("New puzzle")
  for key in ["\r", "n", "\x1b", "j", " "] {
    program.type_keys(key)
    _ = tasks.sleep(150ms)
  }

  program.wait_for("↕ A")
  program.wait_for("Level 7: The Whole City, puzzle 2692162000")
}

// Until its first puzzle is made, the program leaves the terminal in line mode.
fn type_before_the_first_screen() {
  var program = Program.start(7, 2692162000)
  program.type_keys("\rj\r")
  program.wait_for("↕ A")
}

fn main() {
  play_both_kinds()
  type_before_the_first_screen()
  type_while_a_puzzle_is_made()
}
