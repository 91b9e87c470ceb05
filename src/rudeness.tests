// The lists of rude spellings, and that none of those reaches the screen.
import extra/term_ui as ui
import ./app { App }
import ./generator
import ./history { Origin }
import ./keystrokes { send_keys }
import ./plays { app_playing }
import ./puzzle { Puzzle }
import ./rude_spellings { rude_spellings }
import ./samples { clip, ending, lisp, origins, tram }
import ./screens { has_line, render, screen_of }
import ./words

test "a spelling that was added passes the first list, and no rude one passes both" {
  harmless = each("kam", "kantel", "mart", "kaio")
  expect passes_first_list(harmless) and passes_both_lists(harmless)
  expect not passes_first_list("bonazi") and not passes_both_lists("bonazi")
  expect passes_first_list("sambol") and not passes_both_lists("sambol")
}

test "a rude spelling isn't shown as what a word ends up as" {
  (number, rude) = each((u32(292), "nazi"), (u32(473), "penis"), (u32(678), "rape"))
  var app = App.new(:lane, number)
  expect not screen_of(edit app, "").contains(rude)
}

test "level 4, puzzle 83 has no slur and no blank in its glossaries, and can be won" {
  var app = App.new(:docks, 83)
  puzzle = copy app.game.puzzle
  screen = screen_of(edit app, "")
  expect screen.contains("Level 4: The Docks, puzzle 83") and not screen.contains("sambo")
  for entry in puzzle.entries {
    expect [entry.origin.word, entry.target].all(word => screen.contains(words.spelling(word)))
  }

  expect puzzle.dealt.count(event => event is :change(_)) == 5
  expect puzzle.entries.size == 7 and puzzle.entries.count(entry => entry.origin.is_late) == 1
  expect screen_of(edit app, "ttttt").contains("Solved with")
  expect App.new(:docks, 83).game.puzzle == puzzle
}

test "a puzzle that's rude only between its glossaries is kept, and that word is masked" {
  var app = App.new(:lane, 291)
  expect has_line(screen_of(edit app, ""), "gossip pospa pospa posp_zi papozi ✗")

  screen = screen_of(edit app, "l")
  expect screen.contains("Following 'gossip'")
  expect screen.lines().any(line => line.starts_with("  A ") and line.contains("pos·p_·zi"))
}

// Follows each word through every step. Dots between syllables don't hide anything from a reader.
fn expect_nothing_rude(puzzle: Puzzle) {
  var app = app_playing(puzzle), session = ui.Session.new((80, 24))
  for _ in puzzle.entries {
    for _ in 0..=puzzle.dealt.size {
      screen = render(edit session, edit app).text().replace("·", "")
      for rude in rude_spellings { expect not screen.contains(rude) }
      send_keys(edit session, "j")
    }

    send_keys(edit session, "gl")
  }
}

test "no part of the screen shows any rude spelling, alone or inside a word" {
  set_time_limit(120s)
  rude = each(rude_spellings)
  word = each("{rude}", "{rude}a", "sa{rude}", "{rude}{rude}ri").into_bytes()
  words_in_play: List<Origin> = [
    origins[0],
    Origin { meaning: "fool", word },
    Origin { meaning: "tram", word, is_late: true },
  ]
  history = [tram, clip, lisp, ending]
  expect_nothing_rude(Puzzle.from_history(words_in_play, history) else panic("it's a puzzle"))
}

test "no step of a generated puzzle shows a rude spelling" {
  set_time_limit(120s)
  expect_nothing_rude(generator.generate(:station, u32(each(0..100))))
}
