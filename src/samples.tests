// A small puzzle for the tests, worked out by hand.
import ./fashions { Shift }
import ./history { Card, Event, Origin }
import ./puzzle { Puzzle }

pub const ending: Event = :change(Card { name: "Barrow-boy O", fashion: :add_after_consonant("o") })
pub const clip: Event = :change(Card { name: "Dockers' clip", fashion: :drop_final_vowel })

pub const lisp: Event =
  :change(Card { name: "Salon lisp", fashion: :shift(Shift { from: 'k', to: 's', place: :first }) })

pub const tram: Event = :arrival("tram")

pub const origins = [
  Origin { meaning: "bread", word: "kami" },
  Origin { meaning: "river", word: "dolen" },
  Origin { meaning: "tram", word: "kitel", is_late: true },
]

// It's dealt as ending, clip, lisp, tram. To win, the clip has to come before the ending, and the
// tram has to join after the lisp and before the ending.
pub fn sample_puzzle() -> Puzzle {
  Puzzle.from_history(origins, [clip, lisp, tram, ending]) else panic("the sample is a puzzle")
}
