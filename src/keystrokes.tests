// What a terminal sends for each key, for the tests. Any other key is typed as its character.
import extra/term_ui as ui
import ./keyboard

pub const up = "\x1b[A"
pub const down = "\x1b[B"
pub const right = "\x1b[C"
pub const left = "\x1b[D"
pub const home = "\x1b[H"
pub const end = "\x1b[F"
pub const page_down = "\x1b[6~"
pub const escape = "\x1b"
pub const enter = "\r"
pub const tab = "\t"
pub const ctrl_c = "\x03"
pub const ctrl_j = "\n"
pub const ctrl_l = "\x0c"

// The keys that act on the board, and open nothing but a tip's question.
pub table Press | bytes: Str {
  up_arrow      | up
  down_arrow    | down
  right_arrow   | right
  left_arrow    | left
  home          | home
  end           | end
  enter         | enter
  space         | " "
  k             | "k"
  j             | "j"
  l             | "l"
  h             | "h"
  g             | "g"
  capital_g     | "G"
  t             | "t"
  r             | "r"
  w             | "w"
}

// Sends keys without drawing the screen, and has them read as the program reads them.
pub fn send_keys(edit session: ui.Session, keys: Str) {
  session.send_keys(keys, keyboard.options.uses_alt)
}
