# Notes

## Rules that must always hold
1. A card changes every word that it fits and that's in the city at the time, and never a word that
   joins later.
2. Any order that gives the later glossary, letter for letter, wins. No other order does. In a
   challenge, it wins when I run it.
3. Every puzzle can be won with the cards that I'm dealt.
4. However I move them, no card or late word is ever lost or doubled.
5. No puzzle is already solved when I get it, and the order of its cards matters.
6. A card does just what its text says, and never wears a word down to nothing.
7. A level and a puzzle number that I pass on give my friend the same puzzle, in any version. The one
   exception is a number whose first glossaries had one of the eleven spellings that were added to
   the rude list. It gives another puzzle, always the same one, of its level's size and as fair.
8. No glossary has a listed rude spelling or a blank, and the screen never shows a listed spelling.
9. Choosing a level never leaves me with a puzzle that my window can't show.
10. Until I win a challenge, nothing on the screen, and nothing that a key does, gives away what an
    untried order would do, except a tip's move and its marks.
11. My trials are exactly the different orders that I've run, other than the deal, up to my win. The
    notebook has each once, with its true count.
12. Challenges change nothing in practice. It hides nothing, counts no trials and earns no stars.
13. Pressing w changes nothing but which word I'm following. My order, step, held row, trials, tips
    and stars stay as they were.
14. The same keys do the same things, however fast I type them. The one exception is Esc with `[` or
    `O` right behind it.
15. Once I've won at a level, it stays ticked until I quit.
16. Being asked and saying no changes nothing, and tells me nothing about an untried order.

## Other rules
- The player is told which words are late, and how each was spelled when it joined. She only has to
  find when that was.
- A syllable has one vowel, and starts at the consonant just before it. Two vowels in a row are two
  syllables.
- A sound change looks at the word as it was, and changes every place that it fits at once.
- A card fits a word only if it would change its spelling.
- Cards are dealt and lettered by name, with the arrivals after them. The deal explains at most half
  of the words.
- In the real history, every card leaves a mark on the later glossary, and each word is changed by
  one to four cards. Each late word misses a card that would have changed it.
- No spelling appears twice in a puzzle's glossaries.
- If the cards make a rude spelling on the way, even inside a longer word, its vowels are printed as
  `_`. The cards still work on the real letters.
- In practice, and once a challenge is won, a row that's being carried is put down as soon as the
  order wins. The player may go on exploring, and the win is announced, and the next level offered,
  only while the order wins.
- In an untried order, "At this step" is `?` even at the earlier glossary, and for a late word that
  hasn't joined yet.
- w follows the next word down the glossary that ends up wrong after the whole timeline, whichever
  step she's at, and goes around at the end. Late words count, even before they join. If no other
  word is wrong, or the order is untried, she goes on following the same one.
- After a challenge is won, n highlights the next level only while the order wins, as in practice.
  The tick and the stars stay either way.
- After a challenge is won, t moves and marks a row as in practice, and the result doesn't count it.
- Opening the notebook and leaving it by Esc doesn't put down a held row.
- A tip follows the real history, even if another move would win at once. So it may move a row that
  would have suited another winning order.
- A new puzzle has the next number, and replaces the one in play.
- The list of levels opens on the kind of play that she's in, so Esc forgets a switch made by c.
- Nothing is saved, so the ticks and stars last only until she quits.
- While a level that doesn't fit the window is highlighted, the list says what it needs, and Enter
  and Space do nothing. A refusal uses up no puzzle number, and leaves her play and ticks alone.
- At a question, only a small y goes ahead. Y, a digit, Tab or any other key means no, except that
  Ctrl-C, Ctrl-L and Ctrl-Z still quit, redraw and suspend.
- If the window becomes too short for the chosen level while she's being asked, y only takes her back
  to the list, which says what that level needs.
- Alt and a key counts as Esc and then that key, since a terminal sends them alike. For the same
  reason, Ctrl-J counts as Enter: that's how Enter arrives before the first screen is drawn.
- In a window that's too small, only q works, and an open question waits for it to grow. In one
  that fits the board but not the instructions, they scroll by ↑ ↓, or k j.
