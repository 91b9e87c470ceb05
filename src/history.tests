import ./samples { clip, ending, tram }

const old_word = Origin { meaning: "bread", word: "kami" }
const late_word = Origin { meaning: "tram", word: "kami", is_late: true }

fn form(origin: Origin, events: [Event]) -> Text? {
  origin.after(events).map(word => words.spelling(word))
}

test "one change creates the chance for another" {
  expect form(old_word, [clip, ending]) == "kamo"
  expect form(old_word, [ending, clip]) == "kam"
}

test "a late word misses the cards before it, and meets those after it" {
  expect form(late_word, [tram, clip, ending]) == "kamo"
  expect form(late_word, [clip, tram, ending]) == "kami"
  expect form(late_word, [ending, tram, clip]) == "kam"
  expect form(late_word, [clip, ending, tram]) == "kami"
}

test "a late word isn't there until it joins" {
  expect form(late_word, []) is none
  expect form(late_word, [clip, :arrival("radio")]) is none
}

test "another word's arrival changes nothing" {
  expect form(old_word, [clip, tram, ending]) == "kamo"
}
