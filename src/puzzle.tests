import ./samples { clip, ending, lisp, origins, sample_puzzle, tram }

test "the later glossary comes from the history" {
  targets = sample_puzzle().entries.map(entry => words.spelling(entry.target))
  expect targets == ["samo", "doleno", "kitelo"]
}

test "cards are dealt by name, and then the arrivals" {
  expect sample_puzzle().dealt == [ending, clip, lisp, tram]
}

test "every order that gives the glossary wins, and no other" {
  events = [ending, clip, lisp, tram]
  order = [each(events), each(events), each(events), each(events)]
  if not events.all(event => order.has(event)) { return }

  winners = [[clip, lisp, tram, ending], [lisp, clip, tram, ending], [lisp, tram, clip, ending]]
  expect sample_puzzle().is_solved_by(order) == winners.has(order)
}

test "a word that hasn't joined isn't explained" {
  expect sample_puzzle().count_explained([clip, lisp, ending]) == 2
}

test "there's no puzzle if the deal would win, or a late word never joins" {
  expect Puzzle.from_history(origins, [ending, lisp, clip, tram]) is none
  expect Puzzle.from_history(origins, [clip, lisp, ending]) is none
}
