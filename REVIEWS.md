# Reviews

## 2027-01-08, at 6316f9b

**No bug found.**

### What was tried

All of it was on the built site, in Chromium. Nobody listened to the sounds.

- **Whole seasons:** 162, under all three editions, beside a separately written model of the rules.
  It checked the meter, the risks, the allowed moves, the food and the tricks on about 19,000 moves,
  then each chart, and a reload at each season's end. There were 193 hummed steps, with last steps
  and ones with no turn to spare among them, and 69 snatches. Nothing differed.
- **Doing it twice:** double clicks and taps on Next night, a card to snatch, Cancel, See your season
  and Play again, at nine window sizes. None made a second move, and nor did a held Enter. A second
  tap about half a second later does play whatever has appeared under it, such as a pile.
- **Keys:** capitals, with Ctrl, behind the help, the cards to snatch and the restart's question, and
  once the focused button is disabled.
- **Two tabs:** humming in both at once, going Back to a stale page, and starting over as the other
  tab finishes the season. A tab left open from before hummed steps doesn't overwrite a newer save.
- **Saves:** the ticket's case 5, odd seeds, blocked storage, and 5,000 choices (63 ms for a move).

### For the owner to decide

README.md names each of these, so they aren't counted as bugs.

1. **A save that can't be read loses the season and the best score, without a word.** With a best of
   300, a save that's cut short, or that names a later edition, opens as a new season with no best.
   So does any new season after a rollback to 987fa00. The old text is under `season.unread`, but
   the page neither says so nor offers it back. Should it warn, or keep the best score apart?
2. **With storage full, a reload undoes a lost raid.** With seed 2, draw from her jaws twice, fill
   the storage, and draw from the carcass. She wakes, but after a reload she's asleep and the 19
   food is still carried. Good moves are lost in the same way. The page does say that it couldn't
   save.
3. **README.md's open question still stands:** may a hummed step sink her two stages? The game, the
   meter and the help all agree that it doesn't.
