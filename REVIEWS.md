# Reviews

## 2027-01-08, at 96af2f2
No bug found.

### What was tried
- The built program on a terminal, against a separately written model of the cards and the play:
  about 48,000 random keys, singly and in bursts, with 760 resizes, 300 changes of puzzle and 50 won
  challenges. That covered every level, tips and their marks, w, the notebook, ticks and stars. The
  screen always agreed with the model.
- 27,200 puzzles: the first 5,000 at each of levels 1 to 5, 1,500 at level 6 and 700 at level 7. By
  that model, each can be won, is dealt at most half right, has one to four changes to a word, and has
  no repeated or listed rude spelling. In 5,400 of them, every order of the cards was tried. Few win,
  no late word can have been there from the start, and no word outgrows its column.
- The same numbers in the first version (f2fe1cf). 63 differ, and they're exactly those that had one
  of the eleven added spellings. The nine below 600 are the ones that README.md lists.
- A notebook of 1,481 trials, shrinking the window to 1 by 1 under it, Ctrl-Z and `fg`, Ctrl-C,
  closing the terminal, no terminal, piping the program into itself, and options out of range.

### For the owner to decide
README.md or NOTES.md allows each of these, but a player could mind.
1. **Rude words that aren't on the list reach the glossaries.** At level 1, puzzle 547 has the slur
   `polak` for 'coffee', and puzzle 985 has `pusi`. At level 2, puzzle 679 has `bukake`, 801 has `boner`
   and 853 has `moron`. Those five turned up as whole words 61 times in the 27,200 puzzles. Keeping
   them out would change the puzzles that those numbers give.
2. **A puzzle in play is replaced without asking, and can't be got back.** In an unfinished challenge,
   n and then Enter threw away the order and the whole notebook. q also quits at once, and loses the
   ticks and stars too. On most keyboards it's next to w, which is meant to be pressed often.
3. **Exploring after a win in practice can cost the tick.** Win, move a row so that the order no longer
   wins, and start another puzzle: the level isn't ticked. A challenge keeps its tick.
4. **`--level` accepts a level that's too tall for the window.** `--level 7` in 80 by 20 only asks for a
   larger window. n does nothing there, so a player who can't resize has to quit.
