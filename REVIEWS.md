# Reviews

## 2027-01-08, at 96af2f2
No bug found.

### What was tried
- The built program on a terminal, against a separately written model of the cards and the play:
  about 48,000 random keys, singly and in bursts, with 760 resizes, 300 changes of puzzle and 50 won
  challenges. That covered every level, tips and their marks, w, the notebook, ticks and stars. The
  screen always agreed with the model.
- 27,200 puzzles: the first 5,000 at each of levels 1 to 5, 1,500 at level 6 and 700 at level 7. By
  that model, each can be won, is dealt at most half right, has one to four changes to a word, and has
  no repeated or listed rude spelling. In 5,400 of them, every order of the cards was tried. Few win,
  no late word can have been there from the start, and no word outgrows its column.
- The same numbers in the first version (f2fe1cf). 63 differ, and they're exactly those that had one
  of the eleven added spellings. The nine below 600 are the ones that README.md lists.
- A notebook of 1,481 trials, shrinking the window to 1 by 1 under it, Ctrl-Z and `fg`, Ctrl-C,
  closing the terminal, no terminal, piping the program into itself, and options out of range.

### For the owner to decide
README.md or NOTES.md allows each of these, but a player could mind.
1. **Rude words that aren't on the list reach the glossaries.** At level 1, puzzle 547 has the slur
   `polak` for 'coffee', and puzzle 985 has `pusi`. At level 2, puzzle 679 has `bukake`, 801 has `boner`
   and 853 has `moron`. Those five turned up as whole words 61 times in the 27,200 puzzles. Keeping
   them out would change the puzzles that those numbers give.
2. **A puzzle in play is replaced without asking, and can't be got back.** In an unfinished challenge,
   n and then Enter threw away the order and the whole notebook. q also quits at once, and loses the
   ticks and stars too. On most keyboards it's next to w, which is meant to be pressed often.
3. **Exploring after a win in practice can cost the tick.** Win, move a row so that the order no longer
   wins, and start another puzzle: the level isn't ticked. A challenge keeps its tick.
4. **`--level` accepts a level that's too tall for the window.** `--level 7` in 80 by 20 only asks for a
   larger window. n does nothing there, so a player who can't resize has to quit.

## 2027-01-08, at f3cc776
A second review, of what the first didn't try. It found one bug, which is rare but loses a puzzle.

### Bug: Esc is lost if another key comes right behind it
- **Input.** Start `--level 4 --puzzle 83 --challenge` in 80 by 24. Press Space, j, Space, j and r,
  which shows "Trials: 1", and then n. Now press Esc and ↓ less than 50 ms apart, and then Space.
  `tmux send-keys Escape Down Space` does it.
- **Right answer.** Puzzle 83 with C held, and "Trials: 1", as when the same keys are typed slowly.
  The list says "Esc back to this puzzle", and the game has no Alt key that the pair could stand for.
- **What it did.** It ignored both Esc and ↓, so the list stayed open, and Space started puzzle 84.
  The order and the notebook were gone. Esc was lost with gaps of 0 to 45 ms, and worked from 55 ms.
- **In the notebook,** Esc, k and Space typed that way replaced an untried order with the last one run.
- **At an ordinary speed,** it happens to keys that are typed while a puzzle is being made. Start
  `--level 6 --puzzle 2692161999`, and press Space, n and j. Then press Enter, n, Esc, j and Space,
  150 ms apart. That should leave level 7, puzzle 2692162000, with A held, but it left puzzle
  2692162001. That was the slowest puzzle found, at 1.4 s. A slow link could bunch keys up too, but
  that wasn't tried.

### What else was tried
- 190,979 puzzles with numbers from 5,000 up, against a separate model that reads the cards' text.
  The 10,000 at level 6 were spread over the whole range of numbers, and the 2,628 at level 7 over
  two thirds of it. Each can be won, is dealt at most half right, has one to four changes to a word,
  and has no repeated or listed rude spelling. No two at a level have the same words.
- Pasted text that's full of the game's keys, a terminal's replies, mouse reports, escape sequences
  cut short, bytes that aren't UTF-8, Ctrl-S, Ctrl-D and Ctrl-\. None was taken for a move. Keys
  still worked afterward, except after a paste whose end never came.
- Tab, Shift-Tab, ← →, Page Up, Page Down and other terminals' codes for Home and End, in the list of
  levels and in a notebook of 40 trials, and resizing under both. The highlighted line stayed in sight.
- NO_COLOR, the C locale, TERM as dumb, vt100, linux or unset, windows of 0 by 0 and 3,000 by 2,000,
  and SIGTERM, SIGQUIT, SIGINT and SIGHUP with the notebook open, which each put the terminal back.

### For the owner to decide
README.md or NOTES.md allows each of these. The four above are still open.
1. **A tip can spoil an order that's one move from a win.** In level 6, puzzle 15449000, arrange A, C,
   E, phone, D, B, F, scooter, which has 7 of 8. Moving scooter up one row wins. But t moves E above C,
   which leaves 4 of 8, and practice has no way to bring the order back except by hand.
2. **t is next to r, and takes its tip without asking.** One slip from the key that runs an order
   holds a challenge to ★. In level 1, puzzle 42, t and r give "Solved in 1 trial with 1 tip! ★".
3. **A blank can hide what a card did.** In level 1, puzzle 5343, as dealt, 'river' shows
   `sap_t_ → sap_t_` at card B, "every o becomes a". Just 6 of the puzzles above were dealt with such a
   step, though about 3% show a blank somewhere in their real history.
