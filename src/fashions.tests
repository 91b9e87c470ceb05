import random
import ./coining
import ./deck

// Applies the fashion to each of these words, which have spaces between them.
fn after(fashion: Fashion, list: Str) -> Text {
  list.words().map(word => spelling(fashion.apply(word))).join(" ")
}

fn shift(from: u8, to: u8, place: Place) -> Fashion { :shift(Shift { from, to, place }) }

test "clippings" {
  expect after(:drop_final_vowel, "karimo kai kantel ma") == "karim ka kantel ma"
  expect after(:drop_final_consonant, "kantel mart karimo") == "kante mar karimo"
  expect after(:drop_first_syllable, "kantelo amuri kantel kaio") == "telo muri kantel io"
  expect after(:drop_last_syllable, "karimto karimos kantel") == "karim kari kantel"
}

test "syllable swaps" {
  expect after(:swap_both_syllables, "kantel amu karimo mar") == "telkan mua karimo mar"
  expect after(:swap_last_syllables, "karimo bokarimos kantel") == "kamori bokamosri kantel"
}

test "endings" {
  expect after(:add_after_vowel("zi"), "kamo kam") == "kamozi kam"
  expect after(:add_after_consonant("o"), "kamo kam") == "kamo kamo"
  expect after(:say_twice, "kam bo kamo") == "kamkam bobo kamo"
}

test "only the last of several consonants is left" {
  expect after(:simplify_clusters, "kantel bartko mart kamo") == "katel bako mat kamo"
}

test "a sound changes only in its place, and everywhere in that place" {
  expect after(shift('a', 'e', :anywhere), "akata") == "ekete"
  expect after(shift('t', 'r', :first), "tatat atat") == "ratat atat"
  expect after(shift('t', 'r', :last), "tatat tata") == "tatar tata"
  expect after(shift('t', 'r', :between_vowels), "tatatat anta atna") == "tararat anta atna"
  expect after(shift('k', 's', :before_e_or_i), "kekika ek") == "sesika ek"
}

test "a fashion fits a word only if it changes it" {
  expect Fashion.swap_both_syllables.fits("kamo") and not Fashion.swap_both_syllables.fits("koko")
}

test "a card names its own letters" {
  expect shift('k', 's', :before_e_or_i).rule() == "k becomes s before e or i"
  expect Fashion.add_after_vowel("zi").rule() == "add -zi after a final vowel"
}

test "a word always keeps a vowel" (fashion: Fashion, word: Word) {
  if syllable_count(word) > 0 { expect syllable_count(fashion.apply(word)) > 0 }
}

test "a swap keeps every letter" (word: Word) {
  fashion: Fashion = each(:swap_both_syllables, :swap_last_syllables)
  expect fashion.apply(word).sorted() == word.sorted()
}

// A plain model of a player, who has only a card's text to go by. It uses none of the code's
// helpers.

fn vowel_at(word: Str, at: Int) -> Bool { word.get(at) is some(letter) and "aeiou".has(letter) }

fn consonant_at(word: Str, at: Int) -> Bool { 0 <= at < word.size and not vowel_at(word, at) }

// Where each syllable after the first starts.
fn breaks(word: Str) -> List<Int> {
  var starts = List<Int>()
  for at in 0..word.size {
    if vowel_at(word, at) {
      starts.push(if consonant_at(word, at - 1) { at - 1 } else { at })
    }
  }

  starts[1..]
}

// The model panics at a wording that it can't read, so a new one has to be given a meaning here.
fn model(text: Str, word: Str) -> Text {
  (condition, some(action)) = text.cut(':') else return model_action(text, word)
  count = breaks(word).size + 1
  is_met = match condition {
    "just 1 syllable" => count == 1
    "just 2 syllables" => count == 2
    "2+ syllables" => count >= 2
    "3+ syllables" => count >= 3
    else => panic("the model can't read this condition")
  }

  if is_met { model_action(action.trim(), word) } else { word }
}

fn model_action(action: Str, word: Str) -> Text {
  end = word.size - 1
  match (action.words().list(), breaks(word)) {
    (["drop", "a", "final", kind], _) => if is_kind(kind, word, end) { word[..end] } else { word }
    (["drop", "the", "first"], [second, ..]) => word[second..]
    (["drop", "the", "last"], [.., last]) => word[..last]
    (["swap", "them"], [second]) => "{word[second..]}{word[..second]}"
    (["swap", "the", "last", "two"], [.., a, b]) => "{word[..a]}{word[b..]}{word[a..b]}"
    (["say", "it", "twice"], _) => word.repeat(2)
    (["add", ending, "after", "a", "final", kind], _) => if is_kind(kind, word, end) {
      word + ending.trim_prefix("-")
    } else {
      word
    }
    else => List.filled_by(word.size, at => model_sound(action, word, at)).join("")
  }
}

fn is_kind(kind: Str, word: Str, at: Int) -> Bool {
  match kind {
    "vowel" => vowel_at(word, at)
    "consonant" => consonant_at(word, at)
    else => panic("the model can't read this kind of letter")
  }
}

fn model_sound(action: Str, word: Str, at: Int) -> Text {
  (before, letter, rest) = (word[..at], word[at..at + 1], word[at + 1..])
  (from, to, is_in_place) = match action.words().list() {
    ["drop", "a", kind, "before", "another"] =>
      (letter, "", is_kind(kind, word, at) and is_kind(kind, word, at + 1))
    ["every", a, "becomes", b] => (a, b, true)
    ["a", "word-initial", a, "becomes", b] => (a, b, before.is_empty())
    ["a", "final", a, "becomes", b] => (a, b, rest.is_empty())
    [a, "becomes", b, "between", "vowels"] =>
      (a, b, vowel_at(word, at - 1) and vowel_at(word, at + 1))
    [a, "becomes", b, "before", next, "or", other] =>
      (a, b, rest.starts_with(next) or rest.starts_with(other))
    else => panic("the model can't read this change")
  }

  if letter == from and is_in_place { to } else { letter }
}

fn expect_as_written(fashion: Fashion, word: Str) {
  expected = model(fashion.rule(), word)
  expect spelling(fashion.apply(word)) == expected
  expect fashion.fits(word) == (expected != word)
}

test "every card does what its text says, to all short words of a few letters" {
  fashion = each(deck.all_cards).fashion
  own_letter = if fashion is :shift(change) { "{Char(change.from)}" } else { "s" }
  var list: List<Text> = [""]
  for _ in 0..6 {
    list = list.flat_map(word => ["a", "i", "t", own_letter].map(letter => word + letter))
    for word in list.filter(word => word.bytes.any(letter => "aeiou".has(letter))) {
      expect_as_written(fashion, word)
    }
  }
}

test "every card does what its text says, to every pair of letters in each part of a word" {
  fashion = each(deck.all_cards).fashion
  alphabet = "abcdefghijklmnopqrstuvwxyz"
  for a in alphabet.chars {
    for b in alphabet.chars {
      for word in ["{a}{b}a", "a{a}{b}", "ta{a}{b}ata"] { expect_as_written(fashion, word) }
    }
  }
}

test "every card does what its text says, to the long words that other cards make" {
  var rng = random.new(1), longest = 0
  for _ in 0..5_000 {
    var word = coining.coin_word(edit rng)
    for card in deck.draw_hand(7, edit rng) {
      expect_as_written(card.fashion, spelling(word))
      longest = max(longest, word.size)
      word = card.fashion.apply(word)
    }
  }

  expect longest >= 10
}
