// Invents words, and judges which are fit to print.
import random { Rng }
import ./words { Word, is_vowel }

pub const max_coined_letters = 7

// Letters that the sound changes act on appear twice, so that they're drawn more often.
const onsets = "ppttkkssmmrrbdnlv"
const vowels = "aaaoouuei"
const inner_codas = "nlrs"
const final_codas = "nnlrsktp"
const syllable_counts = [1, 2, 2, 2, 2, 3, 3, 3]

fn pick(letters: Str, edit rng: Rng) -> u8 { letters[rng.below(letters.size)] }

// This avoids `rng.chance`, which isn't promised to give the same answers in later releases of
// Stet.
pub fn coin_word(edit rng: Rng) -> Word {
  loop {
    count = syllable_counts[rng.below(syllable_counts.size)]
    var word = Word()
    for number in 1..=count {
      word.push(pick(onsets, edit rng))
      word.push(pick(vowels, edit rng))
      if number < count and rng.float() < 0.2 { word.push(pick(inner_codas, edit rng)) }
    }

    if count == 1 or rng.float() < 0.4 { word.push(pick(final_codas, edit rng)) }
    if word.size <= max_coined_letters { return word }
  }
}

// The first version's rude spellings. Every puzzle's number depends on them, so leave them be.
const first_unwanted = [
  "anal", "anus", "dik", "kike", "kok", "kum", "kunt", "nazi", "paki", "pedo", "penis", "pis",
  "porn", "puta", "puto", "rape", "semen", "tard", "tit", "turd",
]

const added_unwanted = [
  "darki", "dildo", "lesbo", "lezo", "mulato", "sambo", "slut", "sodom", "spaz", "spik", "vulva",
]

// Random syllables now and then spell a slur or an obscenity.
pub const unwanted = first_unwanted[..] + added_unwanted

// A word in a glossary should be easy to say, and shouldn't be rude.
pub fn is_presentable(word: [u8]) -> Bool {
  is_worth_trying(word) and not unwanted.any(part => word.contains(part))
}

// The search for a puzzle has to try just the words that it always did. Passing over one more would
// change its later draws, and so puzzles that never had that word. A finished puzzle is thrown away
// instead, if any of its words isn't presentable.
pub fn is_worth_trying(word: [u8]) -> Bool {
  word.size >= 3 and is_sayable(word) and not first_unwanted.any(part => word.contains(part))
}

// It has no doubled letter and no three consonants in a row, and two at its end begin with l, n, r
// or s.
fn is_sayable(word: [u8]) -> Bool {
  for at in 1..word.size {
    if word[at] == word[at - 1] { return false }
    if is_vowel(word[at]) or is_vowel(word[at - 1]) { continue }

    is_easy = match word.get(at + 1) {
      some(next) => is_vowel(next)
      none => word[at - 1] is 'l' | 'n' | 'r' | 's' and word[at] is 't' | 'k' | 'd'
    }

    if not is_easy { return false }
  }

  true
}

pub const old_meanings: List<Text> = [
  "bread", "river", "money", "friend", "police", "rain", "boss", "coffee", "shoes", "gossip",
  "bridge", "rent", "cat", "dance", "trouble", "sleep", "market", "liar", "soup", "luck",
  "hat", "pigeon", "kiss", "debt", "alley", "moon", "fool", "song", "boat", "secret",
]

// Late words name things that came to the city late.
pub const new_meanings: List<Text> = [
  "tram", "radio", "cinema", "neon", "scooter", "jukebox", "subway", "phone", "lift", "taxi",
]

test "a coined word is short, and has one to three syllables" (seed: u32) {
  var rng = random.new(seed)
  word = coin_word(edit rng)
  expect 3 <= word.size <= 7 and 1 <= words.syllable_count(word) <= 3
}

test "awkward and rude words aren't presentable" {
  expect is_presentable(each("kam", "kantel", "mart", "kaio"))
  expect not is_presentable(each("ka", "kalla", "bartko", "kapt", "karl", "bonazi"))
}

test "a meaning names one word" {
  expect Set.of(old_meanings + new_meanings).size == old_meanings.size + new_meanings.size
}
