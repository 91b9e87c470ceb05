import ./rude_spellings { has_rude_spelling, replaced_puzzles }

// Plays the events as the brief words it, on the whole vocabulary at once. It gives each meaning's
// last spelling.
fn play(puzzle: Puzzle, events: [Event]) -> Map<Text, Word> {
  var city = Map<Text, Word>()
  for entry in puzzle.entries {
    if not entry.origin.is_late { city[entry.origin.meaning] = entry.origin.word }
  }

  for event in events {
    match event {
      :change(card) => for meaning in city.keys() {
        edit word = city.get(meaning) else panic("it's a key")
        word = card.fashion.apply(word)
      }
      :arrival(meaning) => for entry in puzzle.entries {
        if entry.origin.meaning == meaning { city[meaning] = entry.origin.word }
      }
    }
  }

  city
}

fn later_glossary(puzzle: Puzzle) -> Map<Text, Word> {
  Map.of(puzzle.entries, entry => (entry.origin.meaning, entry.target))
}

fn permutations(events: [Event]) -> List<List<Event>> {
  if events.is_empty() { return [[]] }
  events.flat_map(first => {
    permutations(events.filter(event => event != first)).map(rest => [first] + rest)
  })
}

fn expect_size_and_history(level: Level, puzzle: Puzzle) {
  expect puzzle.history.size == level.cards + level.late_words
  expect puzzle.history.all(event => puzzle.dealt.count(dealt => dealt == event) == 1)
  expect puzzle.entries.count(entry => entry.origin.is_late) == level.late_words
  expect later_glossary(puzzle).size == level.old_words + level.late_words
  expect play(puzzle, puzzle.history) == later_glossary(puzzle)

  spellings = puzzle.entries.flat_map(entry => [entry.origin.word, entry.target])
  expect Set.of(spellings).size == spellings.size
  expect spellings.all(word => is_sayable(word) and not has_rude_spelling(word))
}

fn expect_deal_explains_at_most_half(puzzle: Puzzle) {
  city = play(puzzle, puzzle.dealt)
  right = later_glossary(puzzle).count((meaning, target) => city.get(meaning) == target)
  expect right < city.size and right <= city.size - right
}

fn expect_every_card_leaves_a_mark(puzzle: Puzzle) {
  for left_out in puzzle.history {
    expect play(puzzle, puzzle.history.filter(event => event != left_out)) != later_glossary(puzzle)
  }
}

fn expect_one_to_four_changes(puzzle: Puzzle) {
  cities = List.filled_by(puzzle.history.size + 1, step => play(puzzle, puzzle.history[..step]))
  for meaning in later_glossary(puzzle).keys() {
    var forms = List<Word>()
    for city in cities {
      if city.get(meaning) is some(form) { forms.push(form) }
    }

    forms.dedup()
    expect 1 <= forms.size - 1 <= 4
  }
}

// Few orders of the cards explain the old words, and none lets a late word join first or last.
fn expect_order_matters(level: Level, puzzle: Puzzle) {
  orders = orders_for_old_words(level, puzzle)
  expect 1 <= orders.size <= level.max_orders

  for order in orders {
    for entry in puzzle.entries.filter(entry => entry.origin.is_late) {
      arrival: List<Event> = [:arrival(entry.origin.meaning)]
      expect not entry.is_explained_by(arrival + order)
      expect not entry.is_explained_by(order + arrival)
    }
  }
}

fn orders_for_old_words(level: Level, puzzle: Puzzle) -> List<List<Event>> {
  old_entries = puzzle.entries.filter(entry => not entry.origin.is_late)
  permutations(puzzle.dealt[..level.cards])
    .filter(order => old_entries.all(entry => entry.is_explained_by(order)))
}

// Making a puzzle is the slow part, so each one is tried against all of the rules.
fn expect_every_rule(level: Level, number: u32) {
  puzzle = generate(level, number)
  expect_size_and_history(level, puzzle)
  expect_deal_explains_at_most_half(puzzle)
  expect_every_card_leaves_a_mark(puzzle)
  expect_one_to_four_changes(puzzle)
  expect_order_matters(level, puzzle)
}

test "the first puzzles of every level keep every rule, and so does the last" {
  set_time_limit(120s)
  level = each(Level.all)
  count = match level {
    :city => 20
    :old_town => 50
    else => 200
  }

  numbers = List.filled_by(count, at => u32(at)) + [u32.max_value()]
  expect_every_rule(level, each(numbers))
}

test "a puzzle that replaces a rude one keeps every rule" {
  set_time_limit(120s)
  (level, number) = each(replaced_puzzles)
  expect_every_rule(level, number)
}

test "any puzzle keeps every rule" (level: Level, number: u32) {
  set_time_limit(120s)
  expect_every_rule(level, number)
}

fn expect_same_verdict(puzzle: Puzzle, order: [Event]) {
  city = play(puzzle, order)
  expect puzzle.entries.all(entry => entry.origin.after(order) == city.get(entry.origin.meaning))
  expect puzzle.is_solved_by(order) == (city == later_glossary(puzzle))
}

test "an order wins just when it gives the later glossary, of all orders up to level 5" {
  set_time_limit(120s)
  puzzle = generate(each(Level.all[..5]), u32(each(0..5)))
  for order in permutations(puzzle.dealt) { expect_same_verdict(puzzle, order) }
}

// These levels have too many orders to try them all, and a random one would hardly ever win.
test "at levels 6 and 7 too, wherever the late words join cards that are right or shuffled" {
  set_time_limit(120s)
  level = each(Level.old_town, Level.city)
  puzzle = generate(level, u32(each(0..5)))
  var orders = orders_for_old_words(level, puzzle), rng = random.new(1)
  for _ in 0..10 {
    var cards = copy puzzle.dealt[..level.cards]
    rng.shuffle(edit cards)
    orders.push(cards)
  }

  for arrival in puzzle.dealt[level.cards..] {
    orders = orders.flat_map(order => {
      List.filled_by(order.size + 1, at => order[..at] + [arrival] + order[at..])
    })
  }

  expect orders.has(puzzle.history)
  for order in orders { expect_same_verdict(puzzle, order) }
}

test "a seed repeats its puzzle, and another seed gives another" {
  expect generate(:docks, 7) == generate(:docks, 7)
  expect generate(:docks, 7) != generate(:docks, 8)
}
