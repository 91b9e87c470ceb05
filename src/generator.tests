// Plays the events as the brief words it, on the whole vocabulary at once. It gives each meaning's
// last spelling.
fn play(puzzle: Puzzle, events: [Event]) -> Map<Text, Word> {
  var city = Map<Text, Word>()
  for entry in puzzle.entries {
    if not entry.origin.is_late { city[entry.origin.meaning] = entry.origin.word }
  }

  for event in events {
    match event {
      :change(card) => for meaning in city.keys() {
        edit word = city.get(meaning) else panic("it's a key")
        word = card.fashion.apply(word)
      }
      :arrival(meaning) => for entry in puzzle.entries {
        if entry.origin.meaning == meaning { city[meaning] = entry.origin.word }
      }
    }
  }

  city
}

fn later_glossary(puzzle: Puzzle) -> Map<Text, Word> {
  Map.of(puzzle.entries, entry => (entry.origin.meaning, entry.target))
}

fn permutations(events: [Event]) -> List<List<Event>> {
  if events.is_empty() { return [[]] }
  events.flat_map(first => {
    permutations(events.filter(event => event != first)).map(rest => [first] + rest)
  })
}

test "a puzzle has its level's size, and its glossary comes from its history" {
  set_time_limit(120s)
  level = each(Level.all)
  puzzle = generate(level, each(0, 1, 2, u32.max_value()))
  expect puzzle.history.size == level.cards + level.late_words
  expect puzzle.entries.count(entry => entry.origin.is_late) == level.late_words
  expect later_glossary(puzzle).size == level.old_words + level.late_words
  expect play(puzzle, puzzle.history) == later_glossary(puzzle)
  expect play(puzzle, puzzle.dealt) != later_glossary(puzzle)

  spellings = puzzle.entries.flat_map(entry => [entry.origin.word, entry.target])
  expect Set.of(spellings).size == spellings.size
  expect spellings.all(word => is_presentable(word))
}

test "an order wins just when it gives the later glossary" {
  puzzle = generate(each(Level.lane, Level.market, Level.station), u32(each(0..5)))
  for order in permutations(puzzle.dealt) {
    expect puzzle.is_solved_by(order) == (play(puzzle, order) == later_glossary(puzzle))
  }
}

test "few orders of the cards explain the old words, and none lets a late word join first or last" {
  set_time_limit(120s)
  level = each(Level.all)
  puzzle = generate(level, each(3, 4))
  old_entries = puzzle.entries.filter(entry => not entry.origin.is_late)
  orders = permutations(puzzle.dealt[..level.cards])
    .filter(order => old_entries.all(entry => entry.is_explained_by(order)))
  expect 1 <= orders.size <= level.max_orders

  for order in orders {
    for entry in puzzle.entries.filter(entry => entry.origin.is_late) {
      arrival: List<Event> = [:arrival(entry.origin.meaning)]
      expect not entry.is_explained_by(arrival + order)
      expect not entry.is_explained_by(order + arrival)
    }
  }
}

test "every card leaves its mark" {
  puzzle = generate(each(Level.lane, Level.docks), u32(each(0..5)))
  for left_out in puzzle.history {
    expect play(puzzle, puzzle.history.filter(event => event != left_out)) != later_glossary(puzzle)
  }
}

test "a seed repeats its puzzle, and another seed gives another" {
  expect generate(:docks, 7) == generate(:docks, 7)
  expect generate(:docks, 7) != generate(:docks, 8)
}
