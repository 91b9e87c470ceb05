// A history is a list of events: fashions that swept the city, and words that joined late.
import ./fashions { Fashion }
import ./words { Word, has_vowel }

pub data Card { name: Text, fashion: Fashion }

// A late word is named by its meaning, which is the one thing about it that never changes.
pub type Event = change(Card) | arrival(meaning: Text)

// A word as it was first heard. A late one isn't in the earlier glossary.
pub data Origin { meaning: Text, word: Word, is_late: Bool = false }

// The word after every card among these events has been applied to it, in order.
pub spec fn changed_by(word: Word, events: [Event]) -> Word {
  require word.size <= Size.max_items()
  claim result.size <= Size.max_items()

  last = events.last() else return word
  before = changed_by(word, events[..events.size - 1])
  if last is :change(card) { card.fashion.apply(before) } else { before }
}

// Returns the word's form after these events, or none if it hasn't joined yet.
pub fn Origin.after(self, events: [Event]) -> Word? {
  // A word of the earlier glossary meets every card.
  claim if not @is_late { result == changed_by(@word, events) }

  // A late word meets every card after its arrival, and none before it.
  claim if @is_late {
    match events.find(:arrival(@meaning)) {
      some(joined) => result == changed_by(@word, events[joined + 1..])
      none => result is none
    }
  }

  // No history wears it down to nothing.
  claim if has_vowel(@word) and result is some(form) { has_vowel(form) }

  start = if @is_late { (try events.find(:arrival(@meaning))) + 1 } else { 0 }
  apply_cards(@word, events[start..])
}

// The brief's own rule, an event at a time: a card applies to every word that's present, and an
// arrival brings in its own word as it was first heard.
pub proof fn one_more_event(origin: Origin, events: [Event], at: Size) {
  require at < events.size

  claim origin.after(events[..at + 1]) == match (origin.after(events[..at]), events[at]) {
    (some(word), :change(card)) => some(card.fashion.apply(word))
    (none, :arrival(meaning)) if meaning == origin.meaning => some(origin.word)
    (before, _) => before
  }
}

fn apply_cards(word: Word, events: [Event]) -> Word {
  claim result == changed_by(word, events)
  claim if has_vowel(word) { has_vowel(result) }

  var form = word
  for event in events {
    if event is :change(card) { form = card.fashion.apply(form) }
  }

  form
}
