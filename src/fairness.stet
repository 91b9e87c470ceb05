// What makes a puzzle fair to deal. The generator aims at these rules as it searches, but they're
// judged here, on the finished puzzle, so that they hold however the search is changed.
import ./coining { is_sayable }
import ./history { Event, Origin, changed_by }
import ./puzzle { Entry, Puzzle, reproduces }
import ./rudeness { passes_both_lists }

// A word that more cards than this have changed is too hard to read as a clue.
pub const max_changes_per_word = 4

pub fn is_fair(puzzle: Puzzle) -> Bool {
  spec entries = puzzle.entries
  spec history = puzzle.history

  // The deal explains at most half of the words.
  claim if result {
    entries.count(entry => entry.is_explained_by(puzzle.dealt)) * 2 <= entries.size
  }

  // The order of the cards matters: the deal gets a word of the earlier glossary wrong.
  claim if result {
    any entry in entries {
      not entry.origin.is_late and not entry.is_explained_by(puzzle.dealt)
    }
  }

  // Every card leaves a mark.
  claim if result {
    every left_out in history {
      not reproduces(history.filter(event => event != left_out), entries)
    }
  }

  // Each word is changed by one to four cards.
  claim if result {
    every entry in entries { 1 <= count_changes(entry.origin, history) <= 4 }
  }

  // A late word would have ended up otherwise if it had been there from the start.
  claim if result {
    every entry in entries {
      if entry.origin.is_late { changed_by(entry.origin.word, history) != entry.target }
    }
  }

  // No spelling appears twice.
  claim if result {
    every i, a in entries {
      every j, b in entries {
        a.origin.word != b.target
          and (i == j or (a.origin.word != b.origin.word and a.target != b.target))
      }
    }
  }

  // None is hard to say, or rude.
  claim if result {
    every entry in entries {
      is_sayable(entry.origin.word)
        and is_sayable(entry.target)
        and passes_both_lists(entry.origin.word)
        and passes_both_lists(entry.target)
    }
  }

  not is_nearly_solved(puzzle)
    and not has_idle_event(puzzle)
    and not repeats_a_spelling(puzzle.entries)
    and puzzle.entries.all(entry => is_fair_clue(entry, puzzle.history))
}

// Most of the words are right as it's dealt, or else only the arrivals are left to place.
fn is_nearly_solved(puzzle: Puzzle) -> Bool {
  puzzle.count_explained(puzzle.dealt) * 2 > puzzle.entries.size
    or puzzle.entries.all(entry => entry.origin.is_late or entry.is_explained_by(puzzle.dealt))
}

// An idle event has left no mark on the later glossary, so it's no fun to place.
fn has_idle_event(puzzle: Puzzle) -> Bool {
  puzzle.history.any(idle => puzzle.is_solved_by(puzzle.history.filter(event => event != idle)))
}

fn repeats_a_spelling(entries: [Entry]) -> Bool {
  for i, a in entries {
    for j, b in entries {
      if a.origin.word == b.target { return true }
      if i != j and (a.origin.word == b.origin.word or a.target == b.target) { return true }
    }
  }

  false
}

fn is_fair_clue(entry: Entry, history: [Event]) -> Bool {
  origin = entry.origin
  if origin.is_late and Origin { ..origin, is_late: false }.after(history) == entry.target {
    return false
  }

  1 <= count_changes(origin, history) <= max_changes_per_word
    and is_sayable(origin.word)
    and is_sayable(entry.target)
    and passes_both_lists(origin.word)
    and passes_both_lists(entry.target)
}

// The word was in the city before the event at this position, and is spelled otherwise after it.
fn is_changed_at(at: Size, origin: Origin, history: [Event]) -> Bool {
  origin.after(history[..at]) is some(before) and origin.after(history[..at + 1]) != before
}

fn count_changes(origin: Origin, history: [Event]) -> Size {
  List.filled_by(history.size, at => at).count(at => is_changed_at(at, origin, history))
}
