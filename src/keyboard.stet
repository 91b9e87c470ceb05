// How keys are read, on every screen.
import extra/term_ui as ui
import extra/tui { Key }

// The game is played by keys alone, so the mouse is left free to select text. It has no Alt keys,
// so Esc and a key right behind it are two keys.
pub const options = ui.Options { uses_mouse: false, uses_alt: false }

pub fn is_either_pressed(key: Key, other: Key) -> Bool {
  ui.is_pressed(key) or ui.is_pressed(other)
}

// These two do the same on every screen. An Enter that's typed while the first puzzle is being made
// arrives as Ctrl-J, because the terminal is still in line mode.
pub fn is_space_or_enter_pressed() -> Bool {
  ui.is_pressed(:char(' ')) or ui.is_pressed(:enter) or ui.is_pressed(:char('j'), mods: :ctrl)
}
