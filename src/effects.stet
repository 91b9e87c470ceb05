// What one step of a timeline does to a word.
import ./history { Card, Event, Origin }
import ./words { Word }

// `created` are the cards still to come that fit the word now and didn't before. `destroyed` are
// those that did and now don't.
pub data Change { before: Word, after: Word, created: List<Card>, destroyed: List<Card> }

pub type Effect = absent | joined(Word) | unchanged(Word) | changed(Change)

// Step 0 is the earlier glossary, and step n is the timeline's nth event.
pub fn effect_at(step: Size, timeline: [Event], origin: Origin) -> Effect {
  require step <= timeline.size

  // It gives the word as it stands at this step, and says that it changed just when it did.
  spec was = origin.after(timeline[..max(step - 1, 0)])
  spec now = origin.after(timeline[..step])
  claim match result {
    :absent => now is none
    :joined(word) => was is none and now == word
    :unchanged(word) => was == word and now == word
    :changed(change) => was == change.before and now == change.after and was != now
  }

  // The chances are just the cards to come that fit one of the two spellings and not the other.
  claim if result is :changed(change) {
    every card: Card {
      is_to_come = timeline[step..].has(:change(card))
      fitted = card.fashion.apply(change.before) != change.before
      fits = card.fashion.apply(change.after) != change.after
      change.created.has(card) == (is_to_come and fits and not fitted)
        and change.destroyed.has(card) == (is_to_come and fitted and not fits)
    }
  }

  after = origin.after(timeline[..step]) else return :absent
  if step == 0 { return :unchanged(after) }

  before = origin.after(timeline[..step - 1]) else return :joined(after)
  if before == after { return :unchanged(after) }

  to_come = timeline[step..].filter_map(event => if event is :change(card) { card } else { none })
  :changed(Change {
    created: to_come.filter(card => card.fashion.fits(after) and not card.fashion.fits(before)),
    destroyed: to_come.filter(card => card.fashion.fits(before) and not card.fashion.fits(after)),
    before,
    after,
  })
}
