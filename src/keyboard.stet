// How keys are read, on every screen.
import extra/term_ui as ui

// The game is played by keys alone, so the mouse is left free to select text. It has no Alt keys,
// so Esc and a key right behind it are two keys.
pub const options = ui.Options { uses_mouse: false, uses_alt: false }
