import ./printing { dotted }

test "a consonant goes with the vowel right after it" {
  expect dotted("karimo") == "ka·ri·mo"
  expect dotted("kantel") == "kan·tel"
  expect dotted("bartko") == "bart·ko"
  expect dotted("amu") == "a·mu"
}

test "vowels side by side are separate syllables" { expect dotted("kaio") == "ka·i·o" }

test "a word with one vowel or none stays whole" {
  expect dotted("mart") == "mart" and dotted("st") == "st" and dotted("") == ""
}

test "syllables spell the word, and each has one vowel" (word: Word) {
  parts = syllables(word)
  expect parts.flat_map(part => copy part) == word
  if syllable_count(word) > 0 { expect parts.all(part => syllable_count(part) == 1) }
}
