// Random syllables now and then spell a slur or an obscenity. There are two lists of those.

// The first version's rude spellings. Every puzzle's number depends on them, so leave them be.
const first_list = [
  "anal", "anus", "dik", "kike", "kok", "kum", "kunt", "nazi", "paki", "pedo", "penis", "pis",
  "porn", "puta", "puto", "rape", "semen", "tard", "tit", "turd",
]

// These were added later.
const added_list = [
  "darki", "dildo", "lesbo", "lezo", "mulato", "sambo", "slut", "sodom", "spaz", "spik", "vulva",
]

pub const both_lists = first_list[..] + added_list

// A word in a glossary has to pass this.
pub fn passes_both_lists(word: [u8]) -> Bool { not both_lists.any(rude => word.contains(rude)) }

// The search for a puzzle goes by this, since it has to try just the words that it always did.
// Passing over one more would change its later draws, and so puzzles that never had that word. A
// finished puzzle is thrown away instead, if any of its words doesn't pass both lists.
pub fn passes_first_list(word: [u8]) -> Bool { not first_list.any(rude => word.contains(rude)) }
