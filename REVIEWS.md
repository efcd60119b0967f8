# Reviews

## 2027-01-08, at e1d39da

**Two small bugs, both in how the page is drawn.** Neither changes a result or loses a save. This
review looked where the one below didn't.

### Bugs

To begin either, set `season` in the browser's local storage to `{"edition":"third","seed":10282}`,
and reload.

1. **In high contrast, the noise dots and the chart's marks for her true stages can't be seen.**
   - *Input:* turn on forced colors, as Windows' contrast themes do. (Chromium's emulation was used,
     both light and dark.) Press 1, 2, H and H, and click Next night. Press 3, 3, S, H, L and H.
   - *Right:* each card and each turn shows its noise as dots, as README.md and the help say. The
     ticket has the row of turns and the chart show both a hummed step's lullaby and its noise.
     SPEC.md has her true stages appear beneath the estimate.
   - *Seen:* there's no dot under any card that's left in a pile, or under any turn in the row or the
     chart. So the hummed step is a note alone, which the help gives as a plain lullaby. In the light
     theme, only the cards that have been taken have dots. Each true stage is just a gap in the
     chart's line. The tooltips and the chart's sentence still give each turn in words.
2. **A tooltip covers part of Creep home, and swallows a click on it.**
   - *Input:* in a window of 1920 by 1000, press 1 and 2. Rest the mouse on "risk this step" until its
     tooltip shows. Move it down to where "the whole way" was, in about a sixth of a second, and click.
   - *Right:* the click is inside an enabled Creep home, so it takes a step. README.md says that the
     button gives the whole way's risk whenever it gives the step's.
   - *Seen:* "The chance that this turn wakes her" lies over the whole way's risk, and stays while the
     mouse rests there. The click only closes it, and it takes a second one to step. A quicker move
     does the same at 1280 by 800, 1366 by 660 and 800 by 1100. A slow one doesn't, and nor does touch.

### What else was tried

All of it was on the built site, in Chromium, and none of it showed a bug.

- **Changing an earlier choice:** 15 random seasons, in which 933 of 1,911 clicks set a card down or
  picked it up. The food, weight, escape turns and tricks earned were right, with 10 cravings left
  behind. At 519 points, the page matched the same save opened afresh in another browser.
- **Sound:** measured, but not listened to. Each turn had as many tones as its clue calls for, and a
  missed sign added none. Free and refused moves were silent, and eight quick moves didn't clip.
- **Saves:** restarting the browser, damaged preferences, storage cleared during play, and storage
  that fills and is then freed, after which the unsaved moves were saved.
- **Other players:** the keyboard alone, the buttons' names for a screen reader, other keyboard
  layouts, an Arabic locale, reduced motion, 24-pixel text, and a phone on its side.
- **The largest raids:** a haul of 17 cards, and a chart of 18 turns at 320 pixels wide.

### For the owner to decide

The three points of the review below still stand. These are new, and an owner could accept them.

1. **On a small phone, a new night opens with its forecast scrolled out of view.** The page stays
   where it was scrolled to for Creep home. At 320 by 568, the night's name and cravings are above the
   screen. At 844 by 390, so is her first sign, and Creep home and her latest sign never fit together.
2. **Letter keys go by the letter, and not by the key.** On a Russian layout, the S key does nothing.
   On a French or Czech one, the piles' digits need Shift, but Shift and S does nothing.

## 2027-01-08, at 6316f9b

**No bug found.**

### What was tried

All of it was on the built site, in Chromium. Nobody listened to the sounds.

- **Whole seasons:** 162, under all three editions, beside a separately written model of the rules.
  It checked the meter, the risks, the allowed moves, the food and the tricks on about 19,000 moves,
  then each chart, and a reload at each season's end. There were 193 hummed steps, with last steps
  and ones with no turn to spare among them, and 69 snatches. Nothing differed.
- **Doing it twice:** double clicks and taps on Next night, a card to snatch, Cancel, See your season
  and Play again, at nine window sizes. None made a second move, and nor did a held Enter. A second
  tap about half a second later does play whatever has appeared under it, such as a pile.
- **Keys:** capitals, with Ctrl, behind the help, the cards to snatch and the restart's question, and
  once the focused button is disabled.
- **Two tabs:** humming in both at once, going Back to a stale page, and starting over as the other
  tab finishes the season. A tab left open from before hummed steps doesn't overwrite a newer save.
- **Saves:** the ticket's case 5, odd seeds, blocked storage, and 5,000 choices (63 ms for a move).

### For the owner to decide

README.md names each of these, so they aren't counted as bugs.

1. **A save that can't be read loses the season and the best score, without a word.** With a best of
   300, a save that's cut short, or that names a later edition, opens as a new season with no best.
   So does any new season after a rollback to 987fa00. The old text is under `season.unread`, but
   the page neither says so nor offers it back. Should it warn, or keep the best score apart?
2. **With storage full, a reload undoes a lost raid.** With seed 2, draw from her jaws twice, fill
   the storage, and draw from the carcass. She wakes, but after a reload she's asleep and the 19
   food is still carried. Good moves are lost in the same way. The page does say that it couldn't
   save.
3. **README.md's open question still stands:** may a hummed step sink her two stages? The game, the
   meter and the help all agree that it doesn't.
