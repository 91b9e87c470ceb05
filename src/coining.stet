// Invents words, and judges which are easy to say.
import random { Rng }
import ./words { Word, is_vowel }

pub const max_coined_letters = 7

// Letters that the sound changes act on appear twice, so that they're drawn more often.
const onsets = "ppttkkssmmrrbdnlv"
const vowels = "aaaoouuei"
const inner_codas = "nlrs"
const final_codas = "nnlrsktp"
const syllable_counts = [1, 2, 2, 2, 2, 3, 3, 3]

fn pick(letters: Str, edit rng: Rng) -> u8 { letters[rng.below(letters.size)] }

// This avoids `rng.chance`, which isn't promised to give the same answers in later releases of
// Stet.
pub fn coin_word(edit rng: Rng) -> Word {
  loop {
    count = syllable_counts[rng.below(syllable_counts.size)]
    var word = Word()
    for number in 1..=count {
      word.push(pick(onsets, edit rng))
      word.push(pick(vowels, edit rng))
      if number < count and rng.float() < 0.2 { word.push(pick(inner_codas, edit rng)) }
    }

    if count == 1 or rng.float() < 0.4 { word.push(pick(final_codas, edit rng)) }
    if word.size <= max_coined_letters { return word }
  }
}

// It has at least three letters, none of them doubled, and no three consonants in a row. Two at its
// end begin with l, n, r or s. Puzzle numbers depend on this too.
pub fn is_sayable(word: [u8]) -> Bool {
  if word.size < 3 { return false }

  for at in 1..word.size {
    if word[at] == word[at - 1] { return false }
    if is_vowel(word[at]) or is_vowel(word[at - 1]) { continue }

    is_easy = match word.get(at + 1) {
      some(next) => is_vowel(next)
      none => word[at - 1] is 'l' | 'n' | 'r' | 's' and word[at] is 't' | 'k' | 'd'
    }

    if not is_easy { return false }
  }

  true
}

test "a coined word is short, and has one to three syllables" (seed: u32) {
  var rng = random.new(seed)
  word = coin_word(edit rng)
  expect 3 <= word.size <= 7 and 1 <= words.syllable_count(word) <= 3
}

test "awkward words aren't sayable" {
  expect is_sayable(each("kam", "kantel", "mart", "kaio"))
  expect not is_sayable(each("ka", "kalla", "bartko", "kapt", "karl"))
}
