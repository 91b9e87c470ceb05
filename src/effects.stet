// What one step of a timeline does to a word.
import ./history { Card, Event, Origin }
import ./words { Word }

// `created` are the cards still to come that fit the word now and didn't before. `destroyed` are
// those that did and now don't.
pub data Change { before: Word, after: Word, created: List<Card>, destroyed: List<Card> }

pub type Effect = absent | joined(Word) | unchanged(Word) | changed(Change)

// Step 0 is the earlier glossary, and step n is the timeline's nth event.
pub fn effect_at(step: Size, timeline: [Event], origin: Origin) -> Effect {
  require step <= timeline.size

  after = origin.after(timeline[..step]) else return :absent
  if step == 0 { return :unchanged(after) }

  before = origin.after(timeline[..step - 1]) else return :joined(after)
  if before == after { return :unchanged(after) }

  to_come = timeline[step..].filter_map(event => if event is :change(card) { card } else { none })
  :changed(Change {
    created: to_come.filter(card => card.fashion.fits(after) and not card.fashion.fits(before)),
    destroyed: to_come.filter(card => card.fashion.fits(before) and not card.fashion.fits(after)),
    before,
    after,
  })
}
