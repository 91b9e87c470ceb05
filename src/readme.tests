// README.md's first puzzle plays as it says.
import ./app { App }
import ./keystrokes { down, enter }
import ./screens { screen_of }

const readme: [u8] = embed "../README.md"

test "README.md shows the first puzzle's board as it's drawn, and its keys win" {
  var app = App.new(:lane, 42)
  app.open_help()
  board = screen_of(edit app, " {down}").lines()[2..14]
  expect readme.contains(board.map(line => copy "    {line}".trim_end()).join("\n"))

  expect screen_of(edit app, " {down}").contains("Solved unaided!")
  expect screen_of(edit app, "n{enter}").contains("Level 2: Fish Market")
}
