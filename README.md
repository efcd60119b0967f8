# Let the Tyrant Sleep

A push-your-luck game. You're a small scavenger with five hungry chicks, and five nights to steal
250 food from beside a sleeping tyrannosaur. She's in deep sleep, dreaming or nearly awake, but all
you see are snores and twitches, and any of them can mislead.

On each turn, you do one of these:

- **Draw a card** from the ferns, the carcass or her jaws (keys 1, 2 and 3). Richer piles are louder.
- **Keep still** (S), and hope that she settles.
- **Creep home** (H). That takes a turn for every 3 weight, and each step makes a little noise.
- **Use a trick**, if you've earned one: a lullaby (L) or a snatch (G). On the way home, a lullaby
  is also a step.

The letter keys go by the letter that's typed, without Shift, and not by where the key is.

If she wakes, the night's haul is lost. The danger meter (M) does the reasoning for you, or you can
switch it off and go by instinct. After each raid, a chart shows her true stages beneath the best
estimate that you could have made at each turn. The game is saved in your browser, and its sound is
off until you turn it on.

It's written in Stet, whose pages are experimental. It has only been tried in Chromium.

    stet run --watch                   # serves the page
    stet prove --thorough
    stet test --thorough --scripts

## Cravings and tricks

- Each night the chicks **crave** one card from the ferns and one from the carcass. These follow from
  the season's seed alone, favor no card, and never repeat within a season. A craved card is worth 12
  extra food, added after the comet's doubling. Its weight, noise and chance of being drawn stay.
- Carrying the ferns' craving home earns a lullaby, and the carcass's earns a snatch, on any night
  but the last. Tricks add up, and last until they're used or the season ends. A used one is gone,
  however the raid ends, and a refused one isn't spent.
- Before you set off, a **lullaby** takes a turn, and is allowed just when keeping still is. She sinks
  exactly one stage, or stays in deep sleep. It makes no noise, and doesn't start the escape.
- Once you've set off, a lullaby is a **hummed step**: in one turn, it spends a lullaby and takes one
  step home. It's allowed whenever you hold one, even with no turns to spare, and can be the last
  step. The lullaby works first, so that step never wakes her. Its noise of 1 may then stir her a
  stage lighter, but never sinks her further. The meter and the chart reckon with both.
- **A hummed step never sinks her two stages,** since she moves at most one a turn. So if she was
  nearly awake, she ends up dreaming 85% of the time, and nearly awake 15%.
- A **snatch** takes the card of your choice, and is allowed just when a draw from its pile is. It
  takes a turn, makes that card's noise, and can wake her. Backing out of the choice costs nothing.
- Whenever Creep home gives the step's risk, it also gives the risk of **the whole way**: the chance
  that she wakes before you're home, if you take a plain step on every turn from now.
- **A season keeps the rules that it began with.** One saved before there were cravings plays to its
  end with the same dice, no cravings, no tricks and a goal of 200, but shows the whole way's risk.
  In one saved before there were hummed steps, a lullaby is never a step, and always needs a turn to
  spare. The next season has the newest rules, and the best score is kept.

## A lost save, and the best score

- **A saved season is never replaced unless you ask or are told.** One that can't be read gives way
  to a new season as the page opens, and a page that's already open saves its own season over it.
  Either way the page says so, in every tab and after a reload, until you dismiss that. The unread
  text is kept in the browser's storage, under `season.unread`. An erased save is like a first visit,
  so it gets no message.
- **Your best score outlives a season.** It's kept apart as soon as the page reads it in a save, or a
  season ends. It's never guessed from text that can't be read, so a best is lost if its save was
  damaged before this version first opened it. It's also lost if the storage is cleared, or has been
  too full to keep it.

## What can be seen

- **No tooltip hides either of Creep home's risks, or takes a click.** A click on a move's enabled
  button plays that move once, whatever is showing. So the mouse can't rest on a tooltip itself.
- A new night or season opens with its name, forecast, cravings and first sign in view. The page goes
  to its top for that, or just below if the window is very short. No move during a raid scrolls it.
- **Every noise that you've witnessed can be counted, and every true stage seen in the chart.** From
  320 pixels wide up, a turn's dots stay inside it, in two rows if need be, and each card shows its
  whole food and weight. A big haul takes two rows of smaller cards, so a laptop needs no scrolling.
- In high contrast (forced colors), light or dark, the marks are drawn in the system's colors. A taken
  card leaves a gap in its pile, and each stage's name has a swatch of its color.

## Its rules

These are **proved**, for every move and every roll of the dice. A turn's *clue* is what you witness:
its noise, any lullaby, and her sign, unless you missed it. An *edition* is a version of the rules:
the second added cravings and tricks, and the third hummed steps.

Her sleep:

- She moves at most one stage per turn, and earlier stages and clues are never rewritten.
- Only a draw, a snatch or a plain step can wake her, and only if she was nearly awake. So a lullaby
  has no risk, even when it makes a noise.
- With the same roll, a quieter turn never leaves her nearer to waking, lullabies aside. Nor does a
  hummed step leave her nearer than a plain one.
- A clue gives the noise that really moved her, and tells of a lullaby just when one was sung.
- Given fair dice, noise stirs her or sinks her with the odds in the help's table.
- A lullaby instead sinks her exactly one stage, or leaves her in deep sleep. A hummed step's noise
  of 1 may then stir her, with the table's odds, but never sinks her further.
- A sign that you see comes from the stage that she's in, with the field guide's odds, given fair
  dice. While she sleeps, the weather and one roll decide whether you miss it. That this roll tells
  nothing of her stage is only tested.

The meter and the chart. What goes into their figures is proved, but that the figures come out right
is only tested.

- The meter uses only your clues. Two raids with the same clues get the same estimate, whatever her
  stages.
- The meter is given every clue, in order, however long the night.
- A move's risk is worked out from just the estimate and the noises that the move could make tonight,
  from the cards that are left. The whole way's risk uses just the estimate and the turns to go.
- While she sleeps, her stage makes no difference to which moves are allowed.
- The chart gets her true stages, and only once the raid is over.
- The chart's estimate for a turn is the meter's, from the clues up to that turn. On the turn that
  she wakes, it's from the earlier clues and that turn's noise.

The haul and the escape:

- A haul's food and weight are the sums over the cards that are carried, and no card counts twice.
- A draw adds one card that was left in its pile, and a snatch adds the one that was chosen. Setting a
  card down or picking it up changes that card alone, and no other move changes the haul. Once you
  set off, nothing does.
- The comet doubles food and makes cards 1 louder, up to 4. Rain makes them 1 quieter, down to 1. A
  craving adds 12 food after any doubling.
- An escape takes a turn for every 3 weight, rounded up, and at least one, so a heavier haul is
  never quicker. Each step, plain or hummed, takes one off the turns to go.
- The nest's food changes only on the step that brings those turns to zero with her still asleep,
  and then by what's carried.
- A raid never runs past dawn, and an escape can always go on unless she wakes.
- A move is refused only if the raid is over, its pile is empty, it would leave no way home by dawn,
  it handles a card after you've set off, it's a trick that isn't held, or it snatches a card that's
  gone.

Cravings and tricks:

- Each night has one craving from the ferns and one from the carcass. They follow from the seed,
  whatever is played, and none comes twice in a season.
- A raid earns a trick just if that pile's craving is carried all the way home, and it isn't the last
  night. Each night begins with just the tricks that earlier nights earned and didn't use.
- Each trick that's used was earned on an earlier night of the season, and none is used twice. Playing
  one spends one, and a refused move changes nothing.
- Under the newest rules, whoever has set off with a lullaby can hum it. That spends exactly one
  lullaby, takes exactly one turn, counts as exactly one step, and never wakes her. Before you set
  off, a lullaby is silent and isn't a step.

The season:

- A season keeps its edition, whatever is played. The first edition has no cravings or tricks, and
  in the second, a lullaby is never a step.
- The five nights come in order, and the next can begin just when a raid is over. Only your tricks
  carry over into the next raid.
- The move that you choose is played once, and its dice depend only on the seed, the night and the
  turn. A season that's rebuilt from its saved choices makes each of them once, in order.
- The rules can't crash while playing a move, rebuilding a season, or working out the estimate, a
  risk or the chart.
- Noting a save in the record of your best score never lowers it, and leaves it the highest of what
  it was and the save's scores. That every save is noted, and the record is stored, is only tested.

The proofs cover the rules, and not the page that shows and saves them. They take the tables of
cards, nights, odds and signs as given, and wouldn't stop the page from peeking by playing a copy of
the season ahead. These are **only tested**:

- The estimate is the best one possible. Its arithmetic, and that of the risks, is compared with a
  list of every way that she could have slept, for up to five clues, lullabies and hummed steps among
  them, and up to five steps home. The estimate is also compared with what really happened in 1,500
  raids on each night, on their missed signs alone, and after more than 6,000 hummed steps. So is the
  whole way's risk, in 8,000 raids in the rain.
- The dice are fair, each turn has its own, and none tells of another. The cravings favor no card.
- A save from before cravings opens as the first edition, one from before hummed steps as the second,
  and a new season has the third. 300 seasons of each older edition play just as they did when it was
  the newest. The goals are 200 and 250, and the best score is kept from one to the other.
- The percentages add up to 100, and a likelier stage of sleep never gets a smaller one. A stage or
  a risk is only called 0% if it can't happen.
- All that the page shows, such as the meter, the escape turns, the risks, the cravings, the tricks
  and the chart. On each night, two raids that differ only in her stages are compared by the page's
  text, its controls and the meter's ring. That's on four turns under the oldest rules, and on five
  under the newest, with a hummed step on each night but the first.
- The piles show every noise that their risks go by, and the help explains each tooltip that the
  keyboard can't reach.
- Saving, reloading, two tabs and clicking at random, under every edition.
- That a lost save is told of and the best score kept, as two tabs play, restart and reload over
  saves that are cut short, erased or from later rules.
- That no kind of tooltip hides a risk of the way home or takes a move's click, at five window sizes.
- That each night and season opens in view, at six small sizes, and that moves don't scroll the page.
- That the dots can be counted and a haul of up to 17 cards read, at nine widths from 320 up.
- That each mark shows in high contrast, by the pixels of Chromium's emulation of it. The stages'
  swatches have only been looked at.
- The keys, and using the tricks by touch. The layout is tried at three window sizes, a hummed step's
  marks at four, and that her signs are in the picture at fifty.

A few crashes aren't ruled out by proof, and are **checked at run time**: asking for the risk of a
move that takes no turn, or a number going out of range in the season's total, the percentages or the
page's own sums. These checks don't show that a figure is right.

The sounds play without an error, but nobody has listened to them yet.

## Choices where the brief was silent

- Awake is a fourth stage, so she can't wake from a dream in one turn.
- Waking her on the last step still loses the haul. Keeping still on the way home isn't a step.
- Dawn never catches you out. A move that would leave no way home is refused, and a haul that's too
  heavy has to be lightened. Setting cards down and picking them up is free until you set off.
- Weather changes the cards and hides some signs, but never how she sleeps.
- A pile's risk is the meter's, averaged over the cards that are left in it. The dots under
  each card are its noise tonight.
- A lullaby shows as a note where a turn's noise dots would be. A hummed step has the note and a dot,
  under footprints in the chart, and sounds as the tune and a knock.
- You've set off once you've taken a step, so the first step home is never hummed. With no lullaby
  left, its button says "None held" and not "Also a step home".
- A card that's been set down is in the haul and not in its pile, so it can't be snatched.
- The cards to snatch ignore the pointer for their first 0.4 seconds, so that a double tap can't take
  one. A move in another tab calls the choice off.
- A season from before cravings shows no buttons for tricks, and its help says that the next season
  will have them. Best scores are compared by food alone, whichever rules they were made under.
- The chart's estimate for a turn uses no later clues. On the turn that she wakes, it's the estimate
  from after the noise and before the roar.
- A season follows from a seed and your choices, so a reload can't reroll a turn. If the browser's
  storage is full, the page says so and plays on, and a reload goes back to the last save.
- Cheating isn't made hard. The seed is in the browser's storage, so a copy of the save can be played
  ahead in another browser.
- A move or a restart in a tab that hasn't yet heard of another tab's save only brings it up to date.
  Browsers don't lock their storage, so of two saves within a few milliseconds, one may be lost.

## The code

It's all in site/src, but for the test of high contrast in test/, which drives Chromium by itself.

- **The rules** have no vars or views: `sleep`, `cards`, `nights`, `cravings`, `tricks`, `raid`,
  `editions`, `season`, `record`, `estimate`, `danger` and `hindsight`. `words` and `tones` say how a
  turn reads and sounds.
- **The saved state** is in `game` and `preferences`. A save names its edition of the rules. The
  editions share the tables of cards, nights and odds, so to retune one, add an edition and have the
  table go by it. A version of the page from before editions can't be trusted with a newer save: it
  plays it by the old rules, or can't read it once a trick has been used. One from before hummed
  steps can't read a save of the third edition, and replaces it with a new season as it opens. The
  best score has a slot of its own, `record`, which those versions leave alone.
- **The views** start at `app`, and the drawings are in art/.

The page uses Stet's look, icons, dialogs, tooltips, shortcuts and data tables. It leaves out toasts,
since the caption under the picture tells each turn, and one about a lost save would lie over the
moves until it was dismissed. It leaves out tabs, since a raid needs everything in view at once. The
chart is drawn by hand, as there's no part for charts. So are the cards and the signs, to match the
picture. The cards to snatch are buttons in a dialog, and not a menu or a data table, so that they
look like the haul's and can be compared side by side.
