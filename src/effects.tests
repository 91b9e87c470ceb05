import ./samples { clip, ending, lisp, origins, tram }

const bread = origins[0]
const late_word = origins[2]

// The names of the cards whose chances this step creates, and of those that it destroys.
fn chances(step: Size, timeline: [Event], origin: Origin) -> (List<Text>, List<Text>) {
  :changed(change) = effect_at(step, timeline, origin) else panic("the word changes")
  (change.created.map(card => card.name), change.destroyed.map(card => card.name))
}

test "a change creates a chance for a card to come, but not for one that has passed" {
  expect chances(1, [clip, lisp, ending], bread) == (["Barrow-boy O"], [])
  expect chances(2, [ending, clip, lisp], bread) == ([], [])
}

test "a change can destroy a chance" {
  flip: Event = :change(Card { name: "Flip", fashion: :swap_both_syllables })
  expect chances(1, [flip, lisp, clip], bread) == ([], ["Salon lisp"])
}

test "a late word is absent, then joins, and then changes" {
  timeline = [lisp, tram, clip, ending]
  expect effect_at(each(0, 1), timeline, late_word) == :absent
  expect effect_at(2, timeline, late_word) == :joined("kitel")
  expect effect_at(3, timeline, late_word) == :unchanged("kitel")
  expect effect_at(4, timeline, late_word) is :changed(change) and change.after == "kitelo"
}
