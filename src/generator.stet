// Makes puzzles. It draws cards in their real order, and then looks for words that tell that order
// apart from the others.
import random { Rng }
import ./coining { coin_word, is_sayable }
import ./deck { HandSize }
import ./fairness { is_fair, max_changes_per_word }
import ./fashions { Fashion }
import ./history { Event, Origin }
import ./meanings { new_meanings, old_meanings }
import ./puzzle { Puzzle }
import ./rudeness { passes_first_list }
import ./words { Word }

// `max_orders` is how many orders of the cards may win, since some pairs never affect each other.
pub table Level | title: Str | cards: HandSize | old_words: Size | late_words: Size
    | max_orders: Size {
  lane     | "Lantern Lane"    | 3 | 5 | 0 | 1
  market   | "Fish Market"     | 4 | 6 | 0 | 1
  station  | "Central Station" | 4 | 5 | 1 | 1
  docks    | "The Docks"       | 5 | 6 | 1 | 2
  theaters | "Theater Row"     | 5 | 6 | 2 | 2
  old_town | "Old Town"        | 6 | 6 | 2 | 3
  city     | "The Whole City"  | 7 | 6 | 2 | 6
}

pub fn Level.number(self) -> Int { Int(self) + 1 }

// How many words are tried for each place in a glossary.
const candidates_per_word = 30

// An order of the cards, as their positions in the real order.
type Order = List<Size>

// A word, and what the real order makes of it.
data Clue { word: Word, target: Word, changes: Size }

// The same level and seed always give the same puzzle.
pub fn generate(level: Level, seed: u32) -> Puzzle {
  claim is_fair(result)
  claim result.history.size == level.cards + level.late_words
  claim result.entries.size == level.old_words + level.late_words

  // Neither glossary has a spelling that the screen would mask.
  claim every entry in result.entries {
    every rude in rudeness.both_lists {
      not entry.origin.word.contains(rude) and not entry.target.contains(rude)
    }
  }

  var rng = random.stream(seed, level.number())
  loop {
    if try_to_generate(level, edit rng) is some(puzzle) { return puzzle }
  }
}

// Returns none if the cards or the words that it drew make a poor puzzle.
fn try_to_generate(level: Level, edit rng: Rng) -> Puzzle? {
  hand = deck.draw_hand(level.cards, edit rng)
  var search = Search { fashions: hand.map(card => card.fashion), orders: all_orders(hand.size) }
  var origins = List<Origin>()
  for meaning in rng.sample(old_meanings, level.old_words) {
    origins.push(Origin { meaning, word: try search.add_old_word(edit rng) })
  }

  if search.orders.size > level.max_orders { return none }

  // The sharpest clues were found first, and would otherwise always head the glossary.
  origins.sort_by(origin => origin.meaning)

  var history: List<Event> = hand.map(card => :change(card))
  var gaps = rng.sample(List.filled_by(hand.size - 1, at => at + 1), level.late_words)
  gaps.sort()
  var late = List<Origin>()
  for index, meaning in rng.sample(new_meanings, level.late_words) {
    word = try search.add_late_word(gaps[index], edit rng)
    late.push(Origin { meaning, word, is_late: true })
    history.insert(gaps[index] + index, :arrival(meaning))
  }

  puzzle = try Puzzle.from_history(origins + late.sorted_by(origin => origin.meaning), history)
  if is_fair(puzzle) { puzzle } else { none }
}

fn all_orders(count: Size) -> List<Order> {
  var orders: List<Order> = [[]]
  for card in 0..count {
    orders = orders.flat_map(order => {
      List.filled_by(card + 1, at => order[..at] + [card] + order[at..])
    })
  }

  orders
}

// `fashions` are in their real order, and `orders` are those that explain every word so far.
type Search { fashions: List<Fashion>, orders: List<Order>, spellings: Set<Word> = Set() }

// Adds the candidate that leaves the fewest orders standing.
fn Search.add_old_word(edit self, edit rng: Rng) -> Word? {
  clues = @candidates(0, edit rng)

  // With thousands of orders, a sample ranks the words well enough.
  sample = rng.sample(@orders, 60)
  best = try clues.min_by(clue => sample.count(order => explains(@fashions, order, clue)))
  @orders.retain(order => explains(@fashions, order, best))
  @spellings.extend([best.word, best.target])
  best.word
}

// Adds a word that joins after `missed` cards. It can't have been there from the start, in any
// order that's standing. Nor can it have joined at the end, since every candidate changes.
fn Search.add_late_word(edit self, missed: Size, edit rng: Rng) -> Word? {
  clues = @candidates(missed, edit rng)
  found = try clues.first_where(clue => not @orders.any(order => explains(@fashions, order, clue)))
  @spellings.extend([found.word, found.target])
  found.word
}

// Coins words that join after `missed` cards, and keeps those that would make fair clues.
fn Search.candidates(self, missed: Size, edit rng: Rng) -> List<Clue> {
  var clues = List<Clue>()
  for _ in 0..candidates_per_word {
    clue = follow(coin_word(edit rng), @fashions[missed..])
    is_fresh = [clue.word, clue.target].all(word => {
      is_sayable(word) and passes_first_list(word) and not @spellings.has(word)
    })

    if is_fresh and clue.target != clue.word and clue.changes <= max_changes_per_word {
      clues.push(clue)
    }
  }

  clues
}

fn follow(word: Word, fashions: [Fashion]) -> Clue {
  var target = word, changes = 0
  for fashion in fashions {
    if fashion.fits(target) { (target, changes) = (fashion.apply(target), changes + 1) }
  }

  Clue { word, target, changes }
}

fn explains(fashions: [Fashion], order: Order, clue: Clue) -> Bool {
  var word = clue.word
  for position in order { word = fashions[position].apply(word) }
  word == clue.target
}
