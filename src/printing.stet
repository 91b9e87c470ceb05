// How a word is put on the screen. The glossaries have no rude spellings, but the cards can make
// one on the way, in too many puzzles to throw them all away. Its vowels are printed as blanks.
import ./rudeness
import ./words { has_vowel, is_vowel, spelling, syllables }

pub fn printed(word: [u8]) -> Text { spelling(masked(word)) }

// Prints the word with a dot between its syllables.
pub fn dotted(word: [u8]) -> Text {
  letters = masked(word)
  var parts = List<Text>(), start = 0
  for syllable in syllables(word) {
    parts.push(spelling(letters[start..start + syllable.size]))
    start += syllable.size
  }

  parts.join("·")
}

fn masked(word: [u8]) -> List<u8> {
  // No rude spelling is left.
  claim every rude in rudeness.both_lists { not result.contains(rude) }

  // She can still tell which letters are vowels, and so where the syllables are.
  claim result.size == word.size
  claim every at, letter in word {
    result[at] == letter or (is_vowel(letter) and result[at] == '_')
  }

  // No other word loses a letter.
  claim if every rude in rudeness.both_lists { not word.contains(rude) } { result == word }

  // This is why a blank breaks up every rude spelling, and never makes another.
  prove every rude in rudeness.both_lists { has_vowel(rude) and not rude.has('_') }
  List.filled_by(word.size, at => {
    is_hidden = is_vowel(word[at]) and rudeness.both_lists.any(rude => is_inside(rude, word, at))
    if is_hidden { '_' } else { word[at] }
  })
}

// The word has this part in a place that takes in its letter at `at`.
fn is_inside(part: [u8], word: [u8], at: Size) -> Bool {
  claim result == any start in at + 1 - part.size..at + 1 { appears_at(word, part, start) }

  for start in at + 1 - part.size..at + 1 {
    if word.slice(start, start + part.size) == part { return true }
  }

  false
}

test "just the vowels of a rude spelling are hidden" {
  expect printed("bonazilo") == "bon_z_lo" and dotted("bonazilo") == "bo·n_·z_·lo"
  expect printed("atita") == "at_ta" and printed("aanale") == "a_n_le"
  expect printed("nazia") == "n_z_a" and printed("titit") == "t_t_t"
  expect printed("kazina") == "kazina"
}
