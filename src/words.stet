// Invented words, and how they split into syllables.

// A word is spelled in lower-case ASCII, with one letter for each sound.
pub type Word = List<u8>

pub fn is_vowel(letter: u8) -> Bool { letter is 'a' | 'e' | 'i' | 'o' | 'u' }

pub spec fn has_vowel(word: [u8]) -> Bool {
  any letter in word { is_vowel(letter) }
}

// Each vowel makes one syllable.
pub fn syllable_count(word: [u8]) -> Size { word.count(letter => is_vowel(letter)) }

// A syllable starts at the consonant just before its vowel, or at a vowel that follows another.
pub spec fn is_break(before: [u8], after: [u8]) -> Bool {
  if before.size == 0 or after.size == 0 { return false }
  if is_vowel(after[0]) {
    is_vowel(before[before.size - 1])
  } else {
    after.size >= 2 and is_vowel(after[1])
  }
}

// Splits off the first syllable. The next one begins with the consonant just before its vowel, or
// with that vowel if there's no such consonant. The rest is empty if there's only one syllable.
pub fn cut_first_syllable(word: [u8]) -> ([u8], [u8]) {
  claim result.0 + result.1 == word
  claim if has_vowel(word) { has_vowel(result.0) }
  claim result.1.is_empty() or has_vowel(result.1)
  claim if syllable_count(word) >= 2 { not result.1.is_empty() }
  claim syllable_count(result.0) <= 1
  claim result.1.is_empty() or is_break(result.0, result.1)

  first = word.find_where(letter => is_vowel(letter)) else return (word, word[word.size..])
  for at in first + 1..word.size {
    if is_vowel(word[at]) {
      start = if at - 1 > first { at - 1 } else { at }
      return (word[..start], word[start..])
    }
  }

  (word, word[word.size..])
}

pub fn syllables(word: [u8]) -> List<Word> {
  claim if has_vowel(word) {
    every part in result { has_vowel(part) }
  }

  claim if syllable_count(word) >= 2 { result.size >= 2 }
  claim result.flat_map(part => part) == word
  claim every part in result { syllable_count(part) <= 1 }
  claim every at in 1..result.size { is_break(result[at - 1], result[at]) }

  var parts = List<Word>(), rest = word
  while not rest.is_empty() {
    invariant if parts.is_empty() { rest == word }
    invariant parts.flat_map(part => part) + rest == word
    invariant parts.is_empty() or rest.is_empty() or is_break(parts[parts.size - 1], rest)

    (part, after) = cut_first_syllable(rest)
    parts.push(part)
    rest = after
  }

  parts
}

pub fn spelling(word: [u8]) -> Text { word.utf8_lossy() }
