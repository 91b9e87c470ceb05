// Applies the fashion to each of these words, which have spaces between them.
fn after(fashion: Fashion, list: Str) -> Text {
  list.words().map(word => spelling(fashion.apply(word))).join(" ")
}

fn shift(from: u8, to: u8, place: Place) -> Fashion { :shift(Shift { from, to, place }) }

test "clippings" {
  expect after(:drop_final_vowel, "karimo kai kantel ma") == "karim ka kantel ma"
  expect after(:drop_final_consonant, "kantel mart karimo") == "kante mar karimo"
  expect after(:drop_first_syllable, "kantelo amuri kantel kaio") == "telo muri kantel io"
  expect after(:drop_last_syllable, "karimto karimos kantel") == "karim kari kantel"
}

test "syllable swaps" {
  expect after(:swap_both_syllables, "kantel amu karimo mar") == "telkan mua karimo mar"
  expect after(:swap_last_syllables, "karimo bokarimos kantel") == "kamori bokamosri kantel"
}

test "endings" {
  expect after(:add_after_vowel("zi"), "kamo kam") == "kamozi kam"
  expect after(:add_after_consonant("o"), "kamo kam") == "kamo kamo"
  expect after(:say_twice, "kam bo kamo") == "kamkam bobo kamo"
}

test "only the last of several consonants is left" {
  expect after(:simplify_clusters, "kantel bartko mart kamo") == "katel bako mat kamo"
}

test "a sound changes only in its place, and everywhere in that place" {
  expect after(shift('a', 'e', :anywhere), "akata") == "ekete"
  expect after(shift('t', 'r', :first), "tatat atat") == "ratat atat"
  expect after(shift('t', 'r', :last), "tatat tata") == "tatar tata"
  expect after(shift('t', 'r', :between_vowels), "tatatat anta atna") == "tararat anta atna"
  expect after(shift('k', 's', :before_e_or_i), "kekika ek") == "sesika ek"
}

test "a fashion fits a word only if it changes it" {
  expect Fashion.swap_both_syllables.fits("kamo") and not Fashion.swap_both_syllables.fits("koko")
}

test "a card names its own letters" {
  expect shift('k', 's', :before_e_or_i).rule() == "k becomes s before e or i"
  expect Fashion.add_after_vowel("zi").rule() == "add -zi after a final vowel"
}

test "a word always keeps a vowel" (fashion: Fashion, word: Word) {
  if syllable_count(word) > 0 { expect syllable_count(fashion.apply(word)) > 0 }
}

test "a swap keeps every letter" (word: Word) {
  fashion: Fashion = each(:swap_both_syllables, :swap_last_syllables)
  expect fashion.apply(word).sorted() == word.sorted()
}
