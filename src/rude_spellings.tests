// The rude spellings as the project's owner gave them. The tests judge by these and not by the
// program's own list, so that they notice one that it lacks.
import ./generator { Level }
import ./rudeness

pub const rude_spellings = [
  "anal", "anus", "darki", "dik", "dildo", "kike", "kok", "kum", "kunt", "lesbo", "lezo", "mulato",
  "nazi", "paki", "pedo", "penis", "pis", "porn", "puta", "puto", "rape", "sambo", "semen", "slut",
  "sodom", "spaz", "spik", "tard", "tit", "turd", "vulva",
]

pub fn has_rude_spelling(text: [u8]) -> Bool { rude_spellings.any(rude => text.contains(rude)) }

// The levels and numbers below 600 whose first puzzles had one in a glossary.
pub const replaced_puzzles: List<(Level, u32)> = [
  (:station, 36),
  (:station, 92),
  (:station, 264),
  (:docks, 83),
  (:docks, 191),
  (:old_town, 75),
  (:old_town, 186),
  (:old_town, 248),
  (:old_town, 317),
]

test "the program's list has just these spellings" {
  expect Set.of(rudeness.both_lists) == Set.of(rude_spellings)
}
