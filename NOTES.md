# Notes

## Rules that must always hold
1. A card does just what its text says, to every word that it fits and that's in the city at the time.
   It never changes a word that joins later, or wears one down to nothing.
2. Any order that gives the later glossary, letter for letter, wins. No other order does. In a
   challenge, it wins when I run it.
3. Every puzzle can be won with the cards that I'm dealt. None is already solved when I get it, and the
   order of its cards matters.
4. However I move them, no card or late word is ever lost or doubled.
5. A level and a puzzle number that I pass on give my friend the same puzzle, in any version. The one
   exception is a number whose first glossaries had one of the eleven spellings that were added to
   the rude list. It gives another puzzle, always the same one, of its level's size and as fair.
6. No glossary has a listed rude spelling or a blank, and the screen never shows a listed spelling.
7. Choosing a level never leaves me with a puzzle that my window can't show.
8. Until I win a challenge, nothing on the screen, no question and nothing that a key does gives away
   what an untried order would do, except a tip's move and its marks.
9. My trials are exactly the different orders that I've run, other than the deal, up to my win. The
   notebook has each once, with its true count.
10. Practice hides nothing, counts no trials and earns no stars.
11. Pressing w changes nothing but which word I'm following.
12. Once I've won at a level, it stays ticked until I quit.
13. Being asked and saying no changes nothing.
14. The same keys do the same things, however fast I type them. The one exception is Esc with `[` or
    `O` right behind it.

## Other rules
- A card fits a word only if it would change its spelling. A sound change looks at the word as it was,
  and changes every place that it fits at once.
- Cards are dealt and lettered by name, with the arrivals after them.
- After a win she may go on exploring, but the win is announced, and n highlights the next level, only
  while the order wins. A won challenge puts down a carried row at a win, as practice does.
- A tip follows the real history, even if another move would win at once. After a win it still moves
  and marks a row, and practice's announcement counts it.
- In an untried order, "At this step" is `?` even at the earlier glossary, and for a late word that
  hasn't joined yet.
- w judges a word after the whole timeline, whichever step she's at, so a late word counts before it
  joins. If no other word is wrong, she goes on following the same one.
- Esc closes a dialog with a held row still held. The list of levels opens on the kind of play that
  she's in, so Esc forgets a switch made by c.
- A new puzzle has the next number, and replaces the one in play.
- While a level that doesn't fit the window is highlighted, the list says what it needs, and Enter
  and Space do nothing and use up no number. If the window becomes too short for the level while she's
  being asked, y only takes her back to that list.
- At a question, only a small y goes ahead. Ctrl-C, Ctrl-L and Ctrl-Z don't answer it, but quit, redraw
  and suspend.
- Alt and a key counts as Esc and then that key, since a terminal sends them alike. For the same
  reason, Ctrl-J counts as Enter: that's how Enter arrives before the first screen is drawn.
- In a window that's too small, only q works, and an open question waits for it to grow. In one
  that fits the board but not the instructions, they scroll by ↑ ↓, or k j.
