// A puzzle: two glossaries, and the events that came between them.
import ./history { Card, Event, Origin }
import ./words { Word }

// One word of the puzzle. `target` is its spelling in the later glossary.
pub data Entry { origin: Origin, target: Word }

pub fn Entry.is_explained_by(self, events: [Event]) -> Bool { @origin.after(events) == @target }

// Every word has joined, and is spelled just as in the later glossary.
pub spec fn reproduces(events: [Event], entries: [Entry]) -> Bool {
  every entry in entries {
    entry.origin.after(events) is some(word) and word == entry.target
  }
}

// `history` is what really happened, and `dealt` is the order that the player starts from.
pub type Puzzle {
  pub readonly entries: List<Entry>,
  pub readonly history: List<Event>,
  pub readonly dealt: List<Event>,
}
  // It can be won with just the events that are dealt.
  claim reproduces(@history, @entries) and is_permutation(@dealt, @history)
  // It isn't won already.
  claim not reproduces(@dealt, @entries)

// Writes the later glossary by playing the history. Returns none if a late word never joins, or if
// the events would be dealt in a winning order.
pub fn Puzzle.from_history(origins: [Origin], history: [Event]) -> Puzzle? {
  // The puzzle has just the words and the history that it was given.
  claim if result is some(puzzle) {
    puzzle.history == history and puzzle.entries.map(entry => entry.origin) == origins
  }

  var entries = List<Entry>()
  for origin in origins {
    entries.push(Entry { origin, target: try origin.after(history) })
  }

  // Alphabetical order gives nothing away. The arrivals come after the cards.
  dealt = history.sorted_by(event => match event {
    :change(card) => (0, card.name)
    :arrival(meaning) => (1, meaning)
  })

  if explains_all(dealt, entries) { return none }

  Puzzle { entries, history, dealt }
}

pub fn Puzzle.is_solved_by(self, events: [Event]) -> Bool { explains_all(events, @entries) }

fn explains_all(events: [Event], entries: [Entry]) -> Bool {
  claim result == reproduces(events, entries)

  entries.all(entry => entry.is_explained_by(events))
}

pub fn Puzzle.count_explained(self, events: [Event]) -> Size {
  @entries.count(entry => entry.is_explained_by(events))
}

// Cards are lettered in the order that they're dealt.
pub fn Puzzle.letter(self, card: Card) -> Char {
  position = @dealt.find(:change(card)) else panic("the card is one of this puzzle's")
  Char('A' + u8(position))
}

// The letters of these cards, once each and in alphabetical order.
pub fn Puzzle.letters(self, cards: [Card]) -> Text {
  var letters = cards.map(card => "{@letter(card)}").sorted()
  letters.dedup()
  letters.join("")
}
