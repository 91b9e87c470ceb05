// What the timeline and the glossary show, as she steps, follows a word or takes a tip.
import random
import ./coining
import ./deck
import ./history { Card, Event }
import ./keystrokes { down, up }
import ./plays { app_playing, sample_screen }
import ./samples { ending, lisp, origins, tram }
import ./screens { has_line, screen_of }

test "the first screen has the cards and both glossaries" {
  screen = sample_screen("")
  expect has_line(screen, "A Barrow-boy O add -o after a final consonant │")
  expect has_line(screen, "* Late word the word for 'tram' joins │")
  expect has_line(screen, "» bread kami kami sam samo ✗")
  expect has_line(screen, "tram kitel* (not yet) kitel kitelo ✗")
}

test "every card's row has its own name and its whole text" {
  card = each(deck.all_cards)
  history = [Event.change(card), tram, ending]
  var app = app_playing(Puzzle.from_history(origins, history) else panic("it's a puzzle"))

  // The late word is followed, since it has no story to show beside the cards.
  rows = screen_of(edit app, "h").lines().map(line => line.words().list().join(" "))
  expect rows.any(row => row.cut(' ').1 == "{card.name} {card.fashion.rule()}")
}

test "stepping takes the whole vocabulary through the cards" {
  screen = sample_screen("{down}{down}{down}{up}")
  expect has_line(screen, "» bread kami kami → kam sam samo ✗")
  expect has_line(screen, "river dolen doleno → dolen dolen doleno ✗")
  expect has_line(sample_screen("G"), "tram kitel* kitel joins kitel kitelo ✗")
}

test "a step shows the chances that it creates and destroys" {
  screen = sample_screen("jj k")
  expect has_line(screen, "» bread kami kami → kam +A samo samo ✓")
  expect has_line(screen, "B changes 1 word. Chances created: +A.")

  // The tram joins first here, and its word takes the ending too.
  expect has_line(sample_screen("G kkk j"), "A changes 2 words. Chances created: +B.")
  expect has_line(sample_screen("G kkk jj"), "B changes 3 words.")

  flip: Event = :change(Card { name: "Alley flip", fashion: :swap_both_syllables })
  var app = app_playing(Puzzle.from_history(origins[..1], [lisp, flip]) else panic("it's a puzzle"))
  flipped = screen_of(edit app, "j")
  expect has_line(flipped, "» bread kami kami → mika -B mika misa ✗")
  expect has_line(flipped, "A changes 1 word. Chances destroyed: -B.")
  expect has_line(screen_of(edit app, "j"), "B finds no word to change here.")
}

test "the followed word's story runs down beside the timeline" {
  screen = sample_screen("l")
  expect screen.contains("Following 'river'")
  expect has_line(screen, "▸ Earlier glossary do·len")
  expect has_line(screen, "A Barrow-boy O add -o after a final consonant do·le·no")
  expect has_line(screen, "C Salon lisp a word-initial k becomes s │")
}

test "following goes around the glossary, and a late word's story starts when it joins" {
  screen = sample_screen(each("h", "ll", "lllll"))
  expect has_line(screen, "C Salon lisp a word-initial k becomes s")
  expect has_line(screen, "* Late word the word for 'tram' joins ki·tel")
}

test "a tip ticks the card that it places, and the win counts it" {
  expect has_line(sample_screen("t"), "▸ B✓ Dockers' clip 2+ syllables: drop a final vowel kam")
  expect sample_screen("tttt").contains("Solved with 3 tips!")
}

test "no order makes a word too long for its column" {
  var rng = random.new(1)
  for _ in 0..20_000 {
    var word = coining.coin_word(edit rng)
    for card in deck.draw_hand(7, edit rng) {
      word = card.fashion.apply(word)
      expect word.size <= 11 and dotted(word).char_count() <= 19
    }
  }
}
