// The state of the interface: which puzzle is in play, and what the player is looking at.
import ./game { Game }
import ./generator { Level }

pub type App { pub readonly level: Level, pub readonly seed: u32, pub game: Game }

pub fn App.new(level: Level, seed: u32) -> App {
  App { level, seed, game: Game.new(generator.generate(level, seed)) }
}
