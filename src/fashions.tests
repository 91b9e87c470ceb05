import ./deck

// Applies the fashion to each of these words, which have spaces between them.
fn after(fashion: Fashion, list: Str) -> Text {
  list.words().map(word => spelling(fashion.apply(word))).join(" ")
}

fn shift(from: u8, to: u8, place: Place) -> Fashion { :shift(Shift { from, to, place }) }

test "clippings" {
  expect after(:drop_final_vowel, "karimo kai kantel ma") == "karim ka kantel ma"
  expect after(:drop_final_consonant, "kantel mart karimo") == "kante mar karimo"
  expect after(:drop_first_syllable, "kantelo amuri kantel kaio") == "telo muri kantel io"
  expect after(:drop_last_syllable, "karimto karimos kantel") == "karim kari kantel"
}

test "syllable swaps" {
  expect after(:swap_both_syllables, "kantel amu karimo mar") == "telkan mua karimo mar"
  expect after(:swap_last_syllables, "karimo bokarimos kantel") == "kamori bokamosri kantel"
}

test "endings" {
  expect after(:add_after_vowel("zi"), "kamo kam") == "kamozi kam"
  expect after(:add_after_consonant("o"), "kamo kam") == "kamo kamo"
  expect after(:say_twice, "kam bo kamo") == "kamkam bobo kamo"
}

test "only the last of several consonants is left" {
  expect after(:simplify_clusters, "kantel bartko mart kamo") == "katel bako mat kamo"
}

test "a sound changes only in its place, and everywhere in that place" {
  expect after(shift('a', 'e', :anywhere), "akata") == "ekete"
  expect after(shift('t', 'r', :first), "tatat atat") == "ratat atat"
  expect after(shift('t', 'r', :last), "tatat tata") == "tatar tata"
  expect after(shift('t', 'r', :between_vowels), "tatatat anta atna") == "tararat anta atna"
  expect after(shift('k', 's', :before_e_or_i), "kekika ek") == "sesika ek"
}

test "a fashion fits a word only if it changes it" {
  expect Fashion.swap_both_syllables.fits("kamo") and not Fashion.swap_both_syllables.fits("koko")
}

test "a card names its own letters" {
  expect shift('k', 's', :before_e_or_i).rule() == "k becomes s before e or i"
  expect Fashion.add_after_vowel("zi").rule() == "add -zi after a final vowel"
}

test "a word always keeps a vowel" (fashion: Fashion, word: Word) {
  if syllable_count(word) > 0 { expect syllable_count(fashion.apply(word)) > 0 }
}

test "a swap keeps every letter" (word: Word) {
  fashion: Fashion = each(:swap_both_syllables, :swap_last_syllables)
  expect fashion.apply(word).sorted() == word.sorted()
}

// A plain model, written from the cards' text. It uses none of the code's helpers.

fn vowel_at(word: Str, at: Int) -> Bool { word.get(at) is some(letter) and "aeiou".has(letter) }

fn consonant_at(word: Str, at: Int) -> Bool { 0 <= at < word.size and not vowel_at(word, at) }

// Where each syllable after the first starts.
fn breaks(word: Str) -> List<Int> {
  var starts = List<Int>()
  for at in 0..word.size {
    if vowel_at(word, at) {
      starts.push(if consonant_at(word, at - 1) { at - 1 } else { at })
    }
  }

  starts[1..]
}

fn model(fashion: Fashion, word: Str) -> Text {
  starts = breaks(word)
  end = word.size - 1
  match (fashion, starts) {
    (:drop_final_vowel, [_, ..]) if vowel_at(word, end) => word[..end]
    (:drop_final_consonant, _) if consonant_at(word, end) => word[..end]
    (:drop_first_syllable, [second, _, ..]) => word[second..]
    (:drop_last_syllable, [_, .., last]) => word[..last]
    (:swap_both_syllables, [second]) => "{word[second..]}{word[..second]}"
    (:swap_last_syllables, [.., a, b]) => "{word[..a]}{word[b..]}{word[a..b]}"
    (:add_after_vowel(ending), _) if vowel_at(word, end) => "{word}{ending}"
    (:add_after_consonant(ending), _) if consonant_at(word, end) => "{word}{ending}"
    (:say_twice, []) => word.repeat(2)
    else => {
      var changed = ""
      for at in 0..word.size { changed.add(model_sound(fashion, word, at)) }
      changed
    }
  }
}

fn model_sound(fashion: Fashion, word: Str, at: Int) -> Text {
  if fashion is :simplify_clusters and consonant_at(word, at) and consonant_at(word, at + 1) {
    return ""
  }

  if fashion is :shift(change) and word[at] == change.from {
    is_in_place = match change.place {
      :anywhere => true
      :first => word[..at].is_empty()
      :last => word[at + 1..].is_empty()
      :between_vowels => vowel_at(word, at - 1) and vowel_at(word, at + 1)
      :before_e_or_i => word[at + 1..].starts_with("e") or word[at + 1..].starts_with("i")
    }

    if is_in_place { return "{Char(change.to)}" }
  }

  word[at..at + 1]
}

test "every card agrees with the model, on all short words of a few letters" {
  fashion = each(deck.all_cards).fashion
  own_letter = if fashion is :shift(change) { "{Char(change.from)}" } else { "s" }
  var list: List<Text> = [""]
  for _ in 0..6 {
    list = list.flat_map(word => ["a", "i", "t", own_letter].map(letter => word + letter))
    for word in list.filter(word => word.bytes.any(letter => "aeiou".has(letter))) {
      expect spelling(fashion.apply(word)) == model(fashion, word)
    }
  }
}
