// What a fashion does to one word, and how its card says so.
import ./words {
  Word, cut_first_syllable, has_vowel, is_vowel, spelling, syllable_count, syllables,
}

// Where in a word a sound has to be, to change.
pub type Place = anywhere | first | last | between_vowels | before_e_or_i

// A vowel only becomes a vowel, so a shift never changes the number of syllables.
pub data Shift { from: u8, to: u8, place: Place } where is_vowel(from) == is_vowel(to)

pub type Fashion =
  | drop_final_vowel
  | drop_final_consonant
  | drop_first_syllable
  | drop_last_syllable
  | swap_both_syllables
  | swap_last_syllables
  | add_after_vowel(Text)
  | add_after_consonant(Text)
  | say_twice
  | simplify_clusters
  | shift(Shift)

// Returns what the word becomes, which is the word itself if the fashion doesn't fit it.
pub fn Fashion.apply(self, word: [u8]) -> Word {
  // No card wears a word down to nothing.
  claim if has_vowel(word) { has_vowel(result) }

  count = syllable_count(word)
  last = word.last() else return []
  match self {
    :drop_final_vowel if is_vowel(last) and count >= 2 => word[..word.size - 1]
    :drop_final_consonant if not is_vowel(last) => word[..word.size - 1]
    :drop_first_syllable if count >= 3 => cut_first_syllable(word).1
    :drop_last_syllable if count >= 3 => without_last_syllable(word)
    :swap_both_syllables if count == 2 => with_last_syllables_swapped(word)
    :swap_last_syllables if count >= 3 => with_last_syllables_swapped(word)
    :add_after_vowel(ending) if is_vowel(last) => word + ending.bytes
    :add_after_consonant(ending) if not is_vowel(last) => word + ending.bytes
    :say_twice if count == 1 => word + word
    :simplify_clusters => without_clusters(word)
    :shift(shift) => shifted(word, shift)
    else => word
  }
}

pub fn Fashion.fits(self, word: [u8]) -> Bool { @apply(word) != word }

fn without_last_syllable(word: [u8]) -> Word {
  require syllable_count(word) >= 2
  claim has_vowel(result)

  parts = syllables(word)
  parts[..parts.size - 1].join("")
}

fn with_last_syllables_swapped(word: [u8]) -> Word {
  require syllable_count(word) >= 2
  claim has_vowel(result)

  var parts = syllables(word)
  parts.swap(parts.size - 2, parts.size - 1)
  parts.join("")
}

fn without_clusters(word: [u8]) -> Word {
  claim if has_vowel(word) { has_vowel(result) }

  var kept = Word()
  for at, letter in word {
    is_before_consonant = at + 1 < word.size and not is_vowel(word[at + 1])
    if is_vowel(letter) or not is_before_consonant { kept.push(letter) }
  }

  kept
}

// Every letter is judged by its neighbors in the word as it was, so all of them change at once.
fn shifted(word: [u8], shift: Shift) -> Word {
  claim if has_vowel(word) { has_vowel(result) }

  List.filled_by(word.size, at => {
    if word[at] == shift.from and is_at(shift.place, word, at) { shift.to } else { word[at] }
  })
}

fn is_at(place: Place, word: [u8], at: Size) -> Bool {
  is_last = at == word.size - 1
  match place {
    :anywhere => true
    :first => at == 0
    :last => is_last
    :between_vowels => at > 0 and not is_last and is_vowel(word[at - 1]) and is_vowel(word[at + 1])
    :before_e_or_i => not is_last and word[at + 1] is 'e' | 'i'
  }
}

// The rule as the player reads it.
pub fn Fashion.rule(self) -> Text {
  match self {
    :drop_final_vowel => "2+ syllables: drop a final vowel"
    :drop_final_consonant => "drop a final consonant"
    :drop_first_syllable => "3+ syllables: drop the first"
    :drop_last_syllable => "3+ syllables: drop the last"
    :swap_both_syllables => "just 2 syllables: swap them"
    :swap_last_syllables => "3+ syllables: swap the last two"
    :add_after_vowel(ending) => "add -{ending} after a final vowel"
    :add_after_consonant(ending) => "add -{ending} after a final consonant"
    :say_twice => "just 1 syllable: say it twice"
    :simplify_clusters => "drop a consonant before another"
    :shift(shift) => shift_rule(shift)
  }
}

fn shift_rule(shift: Shift) -> Text {
  change = "{spelling([shift.from])} becomes {spelling([shift.to])}"
  match shift.place {
    :anywhere => "every {change}"
    :first => "a word-initial {change}"
    :last => "a final {change}"
    :between_vowels => "{change} between vowels"
    :before_e_or_i => "{change} before e or i"
  }
}
