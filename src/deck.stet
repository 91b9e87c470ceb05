// The cards that puzzles are made from.
import random { Rng }
import ./fashions { Fashion, Place, Shift }
import ./history { Card }

fn card(name: Str, fashion: Fashion) -> Card { Card { name, fashion } }

fn shift(name: Str, from: u8, to: u8, place: Place) -> Card {
  card(name, :shift(Shift { from, to, place }))
}

const clippings: List<Card> = [
  card("Dockers' clip", :drop_final_vowel),
  card("Night-shift yawn", :drop_final_consonant),
  card("Newsboy's cry", :drop_first_syllable),
  card("Telegram thrift", :drop_last_syllable),
]

const swaps: List<Card> = [
  card("Thieves' flip", :swap_both_syllables),
  card("Cabbies' shuffle", :swap_last_syllables),
]

const vowel_endings: List<Card> = [
  card("Jazz-club tag", :add_after_vowel("zi")),
  card("Students' kick", :add_after_vowel("k")),
  card("Bakers' twist", :add_after_vowel("n")),
  card("Fairground patter", :add_after_vowel("lo")),
]

const consonant_endings: List<Card> = [
  card("Barrow-boy holler", :add_after_consonant("o")),
  card("Sweetheart talk", :add_after_consonant("i")),
  card("Opera flourish", :add_after_consonant("a")),
  card("Mock Latin", :add_after_consonant("us")),
  card("Playground chant", :say_twice),
]

const sound_changes: List<Card> = [
  card("Market mumble", :simplify_clusters),
  shift("Salon lisp", 'k', 's', :before_e_or_i),
  shift("Uptown hiss", 't', 's', :before_e_or_i),
  shift("Radio roll", 't', 'r', :between_vowels),
  shift("Ferry slur", 'p', 'v', :between_vowels),
  shift("Arcade buzz", 's', 'z', :between_vowels),
  shift("Winter sniffle", 'm', 'b', :first),
  shift("Boxers' grunt", 't', 'd', :first),
  shift("Lullaby lilt", 'r', 'l', :first),
  shift("Choirboy hum", 'n', 'm', :last),
  shift("Cinema squeak", 'a', 'i', :last),
  shift("Foghorn drawl", 'o', 'u', :last),
  shift("Hilltop accent", 'a', 'e', :anywhere),
  shift("Tango pout", 'u', 'i', :anywhere),
  shift("Stadium roar", 'o', 'a', :anywhere),
]

pub const all_cards: List<Card> =
  clippings + swaps + vowel_endings + consonant_endings + sound_changes

pub type HandSize = Int where 1 <= it <= 7

// Draws different cards in a random order. A hand takes one card of each kind before a second of
// any. It has at most two that lengthen a word, which keeps words within their columns.
pub fn draw_hand(size: HandSize, edit rng: Rng) -> List<Card> {
  clips = rng.sample(clippings, 2)
  sounds = rng.sample(sound_changes, 2)
  var endings = rng.sample(vowel_endings, 1) + rng.sample(consonant_endings, 1)
  rng.shuffle(edit endings)

  var firsts = rng.sample(swaps, 1) + [clips[0], sounds[0], endings[0]]
  var seconds: List<Card> = [clips[1], sounds[1], endings[1]]
  rng.shuffle(edit firsts)
  rng.shuffle(edit seconds)

  var hand = firsts + seconds
  hand.truncate(size)
  rng.shuffle(edit hand)
  hand
}

test "no two cards share a name or a rule" {
  expect Set.of(all_cards.map(it => it.name)).size == all_cards.size
  expect Set.of(all_cards.map(it => it.fashion.rule())).size == all_cards.size
}

test "a hand has as many different cards as were asked for" (size: HandSize, seed: u32) {
  var rng = random.new(seed)
  hand = draw_hand(size, edit rng)
  expect hand.size == size and Set.of(hand.map(it => it.name)).size == size
}
