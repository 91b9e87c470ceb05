# Notes

## Open questions
- The brief doesn't say what the player knows about a late word. Here she's told which words are
  late, and how each was spelled when it joined. She only has to find when that was.
- The brief doesn't ask for saved progress, so nothing is saved.

## Rules that must always hold
1. A card changes every word that it fits and that's in the city at the time, and never a word that
   joins later.
2. Any order that gives the later glossary, letter for letter, wins. No other order does.
3. Every puzzle can be won with the cards that I'm dealt.
4. However I move them, no card or late word is ever lost or doubled.
5. No puzzle is already solved when I get it, and the order of its cards matters.
6. A card does just what its text says, and never wears a word down to nothing.
