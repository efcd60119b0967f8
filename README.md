# Let the Tyrant Sleep

This is a push-your-luck game that runs in a browser. You're a small scavenger with five hungry
chicks, and you have five nights to steal 250 food from beside a sleeping tyrannosaur. She's in deep
sleep, dreaming or nearly awake, but all you see are snores and twitches, and any of them can
mislead.

## Play a raid

Run `stet run --watch` in this folder, and open the address that it prints. Each night is one raid,
and on each turn you make one of these moves, with its button or its key:

- **Draw a card** from the ferns (1), the carcass (2) or her jaws (3). Richer piles are louder.
- **Keep still** (S), and hope that she settles.
- **Creep home** (H), a step at a time. A heavier haul takes more steps.
- **Use a trick** that you've earned: a lullaby (L) calms her, and a snatch (G) lets you pick a
  card.

If she wakes, you lose that night's haul. The danger meter (M) reasons from her signs for you, or
you can switch it off and go by instinct. After the raid, a chart shows her true stages beneath the
best estimate that you could have made. The sound is off until you turn it on.

A new season has a random seed. To follow an example, paste this into the browser's console, which
replaces any season that you've begun:

    localStorage.season = '{"edition":"third","seed":10282}'; location.reload()

1. Press 1. You draw the snail, which the chicks crave, so it's worth 14 food. The meter says that
   she's 17% likely to be nearly awake.
2. Press 2. You draw the tough hide, which they crave too. Your haul is 29 food, and weighs 5.
3. Press H twice. You're safe home with 29 food, and have earned a lullaby and a snatch.

## What's proved, and what's only tested

The rules of a raid and a season are **proved** for every move and every roll of the dice. She moves
at most one stage a turn, the meter uses only what you've witnessed, and food counts only after the
whole escape. The proofs take the tables of cards, nights, odds and signs as given.

It's **only tested** that the dice are fair, and that the meter's figures come out right. So is the
page itself: all that it shows, its keys, how it saves, and that clicking at random never breaks it.
No proof would stop the page from peeking by playing a copy of the season ahead, so tests compare
raids that differ only in her stages.

The game is written in Stet, whose pages are experimental. It has only been tried in Chromium, and
nobody has listened to its sounds, though they play without an error. These commands run the checks:

    stet prove --thorough
    stet test --thorough --scripts

## The rules

The rules in the lists that are headed **Proved** are proved. For the rest, there are only tests.

### Her sleep

Awake is a fourth stage, beyond nearly awake. A turn's *clue* is what you witness: its noise, any
lullaby, and her sign, unless you missed it. Weather hides some signs, but never changes how she
sleeps. **Proved:**

- She moves at most one stage a turn, and earlier stages and clues are never rewritten.
- Given fair dice, noise stirs her or sinks her with the odds in the help's table. With the same
  roll, a quieter turn never leaves her nearer to waking, lullabies aside.
- Only a draw, a snatch or a plain step can wake her, and only if she was nearly awake.
- A clue gives the noise that really moved her, and tells of a lullaby just when one was sung.
- A sign comes from the stage that she's in, with the field guide's odds, given fair dice. While she
  sleeps, the weather and one roll decide whether you miss it.

Tests check that each turn has its own dice, and that no die tells of another. So a missed sign
tells nothing of her stage.

### The haul and the escape

You've *set off* once you've taken a step home. **Proved:**

- A draw adds one card that was left in its pile, and makes that card's noise. A haul's food and
  weight are the sums over the cards that are carried, and no card counts twice.
- Setting a card down or picking it up takes no turn, and changes that card alone. Only those moves,
  a draw and a snatch change the haul, and once you've set off, nothing does.
- The comet doubles food and makes cards 1 louder, up to 4. Rain makes them 1 quieter, down to 1.
- An escape takes a step for every 3 weight, rounded up, and at least one, so a heavier haul is
  never quicker. Each step takes a turn and makes a noise of 1. Keeping still on the way isn't a
  step.
- The nest's food changes only on the last step, and then by what's carried. Waking her on that step
  still loses the haul.
- A raid never runs past dawn, and an escape can always go on unless she wakes. So a move that would
  leave no way home is refused, and a haul that's too heavy has to be lightened.
- A move is otherwise refused only if the raid is over, its pile is empty, it handles a card after
  you've set off, it's a trick that isn't held, or it snatches a card that's gone. A refused move
  changes nothing.

### Cravings and tricks

**Proved:**

- Each night the chicks crave one card from the ferns and one from the carcass. These follow from
  the season's seed, whatever is played, and none comes twice in a season.
- A craved card is worth 12 extra food, after any doubling.
- Carrying the ferns' craving home earns a lullaby, and the carcass's earns a snatch, on any night
  but the last. Each night begins with just the tricks that the season's earlier nights earned and
  didn't use. Playing a trick spends one, however the raid ends.
- A **snatch** takes the card of your choice, with its noise, and is allowed just when a draw from
  its pile is. A card that you've set down isn't in its pile, so it can't be snatched.
- Before you set off, a **lullaby** is allowed just when keeping still is. It takes a turn, makes no
  noise and isn't a step. She sinks exactly one stage, or stays in deep sleep.
- Once you've set off, a lullaby is a **hummed step**: one turn that spends it and takes one step.
  It's allowed whenever you hold one, even with no turns to spare, and can be the last step. She
  sinks first, and the step's noise may then stir her with the table's odds, but never sinks her
  further. So if she was nearly awake, fair dice leave her dreaming 85% of the time, and nearly
  awake 15%. With the same roll, it never leaves her nearer to waking than a plain step.

Tests check that the cravings favor no card, and change no card's weight, noise or chance of being
drawn. Backing out of a snatch costs nothing, and a move in another tab calls it off. Its cards
ignore the pointer for their first 0.4 seconds, so that a double tap can't take one.

### The meter and the chart

A move's *risk* is the chance that it wakes her, which for a pile is averaged over the cards that
are left. Whenever Creep home gives its step's risk, it also gives that of *the whole way*: the
chance that she wakes before you're home, if you take a plain step on every turn from now.
**Proved:**

- The meter is given every clue, in order, and nothing else. Two raids with the same clues get the
  same estimate, whatever her stages.
- A move's risk comes from just the estimate and the noises that it could make tonight, and a
  lullaby has none. The whole way's comes from just the estimate and the steps to go.
- While she sleeps, her stage makes no difference to which moves are allowed.
- The chart gets her true stages, and only once the raid is over. Its estimate for a turn is the
  meter's, from the clues up to then. On the turn that she wakes, it's from the earlier clues and
  that turn's noise.

Tests check that the estimate is the best one possible. They compare it and the risks with a list of
every way that she could have slept through a few turns, and with what really happens in many raids.
The percentages add up to 100, and a likelier stage of sleep never gets a smaller one. A stage or a
risk is only called 0% if it can't happen.

### Seasons and editions

An *edition* is a version of the rules, and a new season has the newest. The rules above are the
third's. **Proved:**

- The five nights come in order, and the next can begin just when a raid is over. Only your tricks
  carry over into the next raid.
- A move is played once, and its dice depend only on the seed, the night and the turn. A season
  that's rebuilt from its saved choices makes each of them once, in order.
- A season keeps the edition that it began with. The first has no cravings or tricks. In the second,
  a lullaby is never a step, and always needs a turn to spare.
- The rules can't crash while playing a move, rebuilding a season, or working out the estimate, a
  risk or the chart.

The first edition's goal is 200 food. It shows no buttons for tricks, and its help says that the
next season will have them. Tests check that each edition plays just as it did when it was the
newest.

A few crashes aren't ruled out by proof, and are checked at run time: asking for the risk of a move
that takes no turn, or a number going out of range in the season's total, the percentages or the
page's own sums. These checks don't show that a figure is right.

### Saving

- The season is saved in your browser as its edition, its seed and your choices, so a reload can't
  reroll a turn. A save that names no edition is of the first. If the storage is full, the page says
  so and plays on, and a reload goes back to the last save.
- A move or a restart in a tab that hasn't yet heard of another tab's save only brings it up to
  date. Browsers don't lock their storage, so of two saves within a few milliseconds, one may be
  lost.
- A saved season is never replaced unless you ask or are told. One that can't be read gives way to a
  new season as the page opens, and a page that's already open saves its own season over it. Either
  way the page says so, in every tab and after a reload, until you dismiss that. The unread text is
  kept under `season.unread`. An erased save is like a first visit, so it gets no message.
- Older versions of the page can't be trusted with a newer save. One from before editions plays it
  by the first's rules, or can't read it once a trick has been used. One from before the third
  edition replaces such a save with a new season as it opens. Neither touches the best score's
  record.
- Cheating isn't made hard. The seed is in the save, so a copy can be played ahead in another
  browser.

### The best score

Your best score is the most food that a finished season brought home, under any edition. It goes
into a record of its own as soon as the page reads it in a save or a season ends, so it outlives a
lost save. It's never guessed from text that can't be read, so it's lost if its save was damaged
before it was recorded. It's also lost if the storage is cleared, or has been too full to keep it.
**Proved:**

- Noting a save in the record leaves it the highest of what it was and the save's scores. That every
  save is noted, and the record is stored, is only tested.

### The page

- The letter keys go by the letter that's typed, without Shift, and not by where the key is. The
  tricks can also be used by touch.
- The dots under a card or a turn are its noise, and the piles show every noise that their risks go
  by. A lullaby shows as a note. On a step it has a dot too, is under footprints in the chart, and
  sounds as the tune and a knock. With no lullaby left, its button says "None held".
- From 320 pixels wide up, her signs are in the picture, and every true stage can be seen in the
  chart. A turn's dots stay inside it, in two rows if need be, and each card shows its whole food
  and weight. A big haul takes two rows of smaller cards, so a laptop needs no scrolling.
- A new night or season opens with its name, forecast, cravings and first sign in view. The page
  goes to its top for that, or just below if the window is very short. No move during a raid scrolls
  it.
- No tooltip hides either of Creep home's risks. A click on a move's enabled button plays that move
  once, whatever is showing, so the mouse can't rest on a tooltip itself. The help explains each
  tooltip that the keyboard can't reach.
- In high contrast (forced colors), light or dark, the marks are drawn in the system's colors, and a
  taken card leaves a gap in its pile. That's tested in Chromium's emulation of it. Each stage's
  name also has a swatch of its color, which has only been looked at.

## The code

It's all in site/src, but for the test of high contrast in test/, which drives Chromium by itself.

- **The rules** have no vars or views: `sleep`, `cards`, `nights`, `dice`, `cravings`, `tricks`,
  `deeds`, `raid`, `editions`, `season`, `record`, `estimate`, `danger` and `hindsight`. `words` and
  `tones` say how a turn reads and sounds. The editions share the tables of cards, nights and odds,
  so to retune one, add an edition and have the table go by it.
- **The state** starts at `save`, which stores the season. `game` plays it, `new_season` begins one,
  and `best_score` and `preferences` keep what outlasts it.
- **The views** start at `app`, and the drawings are in art/.
- **The tests** are filed by subject. helpers.tests says how a page test opens a season and writes
  its moves. Spec functions and the tests' slow models look like copies of the code that they check.
  Keep them apart from it, or one slip would change both.

The page uses Stet's look, icons, dialogs, tooltips, shortcuts and data tables. It leaves out
toasts, since the caption tells each turn, and one about a lost save would lie over the moves. It
leaves out tabs, since a raid needs everything in view at once. The chart is drawn by hand, as
there's no part for charts, and so are the cards and the signs, to match the picture. The cards to
snatch are buttons in a dialog, and not a menu or a data table, so that they look like the haul's
and can be compared.
