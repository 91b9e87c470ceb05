// Each unfair puzzle here is a small change away from a fair one.
import ./fashions { Shift }
import ./history { Card }
import ./samples { clip, ending, lisp, origins, tram }

const sample_history: List<Event> = [clip, lisp, tram, ending]

// Judges the sample puzzle, with more words in its earlier glossary.
fn is_fair_with(more_words: Str, history: [Event] = sample_history) -> Bool {
  more = more_words.words().map(word => Origin { meaning: word, word: copy word.bytes })
  judge(origins + more, history)
}

fn judge(words: [Origin], history: [Event]) -> Bool {
  is_fair(Puzzle.from_history(words, history) else panic("it's a puzzle"))
}

fn shift(from: u8, to: u8) -> Event {
  :change(Card {
    name: "Shift {Char(from)}",
    fashion: :shift(Shift { from, to, place: :anywhere }),
  })
}

test "the sample is fair" { expect is_fair_with("") }

test "the deal may explain half of the words, and no more" {
  expect is_fair_with("kaia keia koia")
  expect not is_fair_with("kaia keia koia kuia")
}

test "the cards mustn't be dealt in an order that needs only the arrivals moved" {
  assorted = [Origin { meaning: "bread", word: "kaia" }, origins[2]]
  expect not judge(assorted, sample_history)
  expect judge(assorted + [origins[1]], sample_history)
}

test "a card has to leave a mark" {
  history = sample_history + [shift('p', 'b')]
  expect not is_fair_with("", history) and is_fair_with("pan", history)
}

test "a word has to change, by four cards at most" {
  expect not is_fair_with("bra")
  four = sample_history + [shift('a', 'e')]
  expect is_fair_with("", four) and not is_fair_with("", four + [shift('m', 'b')])
}

test "a late word has to miss a card that would have changed it" {
  expect not judge(origins, [tram, clip, lisp, ending])
  expect not judge(origins, [clip, tram, lisp, ending])
}

test "no spelling may appear twice, in one glossary or across the two" {
  expect not is_fair_with("kamu")
  expect not is_fair_with("kalia sali")
  expect is_fair_with(each("kalia", "sali"))
}

test "neither glossary may have a rude word" {
  expect not is_fair_with(each("kumi", "puti", "darki", "sambi"))
}
