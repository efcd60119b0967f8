# Let the Tyrant Sleep

A push-your-luck game. You're a small scavenger with five hungry chicks, and five nights to steal
200 food from beside a sleeping tyrannosaur. She's in deep sleep, dreaming or nearly awake, but all
you see are snores and twitches, and any of them can mislead.

On each turn, you do one of these:

- **Draw a card** from the ferns, the carcass or her jaws (keys 1, 2 and 3). Richer piles are louder.
- **Keep still** (S), and hope that she settles.
- **Creep home** (H). That takes a turn for every 3 weight, and each step makes a little noise.

If she wakes, the night's haul is lost. The danger meter (M) does the reasoning for you, or you can
switch it off and go by instinct. After each raid, a chart shows her true stages beneath the best
estimate that you could have made at each turn. The game is saved in your browser, and its sound is
off until you turn it on.

It's written in Stet, whose pages are experimental. It has only been tried in Chromium.

    stet run --watch                   # serves the page
    stet prove --thorough
    stet test --thorough --scripts

## Its rules

These are **proved**, for every move and every roll of the dice:

- She moves at most one stage per turn, and her earlier stages are never rewritten.
- Only a draw or a step can wake her, and only if she was nearly awake.
- With the same luck, a quieter turn never leaves her nearer to waking.
- The noise that's recorded for a move is the noise that moved her.
- The nest's food changes only on the step that finishes an escape, and then by what's carried. By
  then you've spent a turn stepping for every 3 weight, rounded up, and she's still asleep. Adding
  up the cards' food and weight is only tested.
- A heavier haul is never quicker. Once you set off, the haul can't change.
- A raid never runs past dawn, and an escape can always go on unless she wakes.
- A raid's `true_stages` gives nothing until it's over, and the chart is given exactly those stages.

These are **only tested**:

- The meter uses only the signs and noises that you've witnessed. Its code is given nothing else,
  and her stages are private to the raid's file, but no claim says so.
- The estimate is the best one possible. It's compared with a list of every way that she could have
  slept, for up to five clues, and with what really happened in 1,500 raids.
- All that the page shows, such as the escape turns, the risks and the chart. So are saving, two
  tabs at once, the keys and the layout at three window sizes.

The sounds play without an error, but nobody has listened to them yet.

## Choices where the brief was silent

- Awake is a fourth stage, so she can't wake from a dream in one turn.
- Waking her on the last step still loses the haul. Keeping still on the way home isn't a step.
- Dawn never catches you out. A move that would leave no way home is refused, and a haul that's too
  heavy has to be lightened. Setting cards down and picking them up is free until you set off.
- Weather changes the cards and hides some signs, but never how she sleeps.
- A pile's risk is the meter's, averaged over the cards that are left in it, which you can see.
- The chart's estimate for a turn uses no later clues. On the turn that she wakes, it's the estimate
  from after the noise and before the roar.
- A season follows from a seed and your choices, so a reload can't reroll a turn. Someone who reads
  the seed out of the browser's storage could cheat.

## The code

It's all in site/src.

- **The rules** have no vars or views: `sleep`, `cards`, `nights`, `raid`, `season`, `estimate` and
  `hindsight`. `words` and `tones` say how a turn reads and sounds.
- **The saved state** is in `game` and `preferences`.
- **The views** start at `app`, and the drawings are in art/.

The page uses Stet's look, icons, dialogs, tooltips, shortcuts and data tables. It leaves out toasts,
since the caption under the picture tells each turn, and tabs, since a raid needs everything in view
at once. The chart is drawn by hand, as there's no part for charts. So are the cards and the signs,
to match the picture.
