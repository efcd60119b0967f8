// The highest roll never makes her rise, and the lowest does whenever it can.
fn calm(card: Size = 0) -> Luck { Luck { card, stir: 99, sign: 0, glimpse: 99 } }

const restless = Luck { card: 0, stir: 0, sign: 99, glimpse: 99 }

fn arrive(
  edition: Edition,
  night: Night,
  cravings: List<Card> = [],
  tricks: Tricks = Tricks {},
  luck: Luck = calm(),
) -> Raid {
  Raid(edition, night, cravings, tricks, luck)
}

// Weighs 5 + 2, so it takes three turns to carry, and is worth 14 + 7.
fn with_haunch_and_marrow(edition: Edition, night: Night) -> Raid {
  var raid = arrive(edition, night)
  expect raid.play(:draw(:jaws), calm(card: 5))
  expect raid.play(:draw(:carcass), calm(card: 5))
  raid
}

test "food counts on the last step of the escape, and keeping still isn't a step" {
  var raid = with_haunch_and_marrow(:first, :moon)
  expect (raid.food_carried(), raid.weight(), raid.steps_needed()) == (21, 7, 3)
  for move in [Move.step, Move.keep_still, Move.step, Move.keep_still] {
    expect raid.play(move, calm())
    expect raid.food_banked() == 0 and raid.true_stages() is none
  }

  expect raid.play(:step, calm())
  expect raid.outcome() == :home and raid.food_banked() == 21
  expect raid.refusal(:step) == :over
}

test "waking her on the last step loses the haul" {
  var raid = with_haunch_and_marrow(:first, :moon)
  for _ in 0..3 { expect raid.play(:step, restless) }
  expect raid.outcome() == :woke_her and raid.food_banked() == 0
  expect raid.true_stages() == [:deep, :deep, :deep, :dreaming, :nearly_awake, :awake]
}

test "a card can be set down and picked up for free, until the escape begins" {
  var raid = with_haunch_and_marrow(:first, :moon)
  expect raid.play(:set_down(:haunch), calm())
  expect (raid.food_carried(), raid.steps_needed(), raid.turns_left()) == (7, 1, 14)
  expect raid.play(:pick_up(:haunch), calm())
  expect raid.play(:step, calm())
  expect raid.refusal(:set_down(:haunch)) == :already_leaving
  expect raid.refusal(:draw(:ferns)) == :already_leaving
}

test "a card can't be set down twice, picked up twice, or picked up before it's found" {
  var raid = with_haunch_and_marrow(:first, :comet)
  for (move, food, weight) in [
    (Move.pick_up(:heart), 42, 7),
    (Move.set_down(:marrow), 28, 5),
    (Move.set_down(:marrow), 28, 5),
    (Move.pick_up(:marrow), 42, 7),
    (Move.pick_up(:marrow), 42, 7),
  ] {
    expect raid.play(move, calm())
    expect (raid.food_carried(), raid.weight()) == (food, weight)
  }
}

test "a haul that can't be home by dawn has to be lightened" {
  var raid = with_haunch_and_marrow(:first, :midsummer)
  for _ in 0..9 { expect raid.play(:keep_still, calm()) }
  expect raid.refusal(:keep_still) == :no_time and raid.refusal(:draw(:ferns)) == :no_time
  expect raid.refusal(:step) == :too_heavy
  expect raid.play(:set_down(:haunch), calm())
  expect raid.play(:step, calm())
  expect (raid.food_banked(), raid.turns_left()) == (7, 0)
}

test "a pile gives each of its cards once" {
  var raid = arrive(:first, :moon)
  for _ in 0..6 { expect raid.play(:draw(:ferns), calm(card: 1)) }
  expect raid.finds.map(find => find.card) == [:grub, :figs, :snail, :lizard, :egg, :beetle]
  expect raid.refusal(:draw(:ferns)) == :empty_pile
}

test "the noises to expect are tonight's, from the cards that are left" {
  for (night, noises) in [
    (Night.moon, [2, 3, 3, 3, 4]),
    (Night.rain, [1, 2, 2, 2, 3]),
    (Night.comet, [3, 4, 4, 4, 4]),
  ] {
    expect with_haunch_and_marrow(:first, night).possible_noises(:draw(:jaws)) == noises
  }
}

test "fog hides half of her signs" {
  expect arrive(:first, :fog, luck: Luck { ..calm(), glimpse: 49 }).latest().clue.sign is none
  expect arrive(:first, :fog, luck: Luck { ..calm(), glimpse: 50 }).latest().clue.sign == :snore
}

test "each night hides the same share of signs in every stage of sleep" {
  (night, share) =
    each((Night.moon, 0), (Night.rain, 33), (Night.fog, 50), (Night.midsummer, 0), (Night.comet, 0))
  (stage, first_stir, second_stir) =
    each((Stage.deep, 99, 99), (Stage.dreaming, 99, 0), (Stage.nearly_awake, 0, 0))
  var missed = 0
  for glimpse in 0..100 {
    var raid = arrive(:first, night, luck: Luck { ..calm(), stir: first_stir })
    expect raid.play(:keep_still, Luck { ..calm(), stir: second_stir, glimpse })
    expect raid.stage() == stage
    if raid.latest().clue.sign is none { missed += 1 }
  }

  expect missed == share
}

test "whatever has been played, there's a way home" (
  night: Night,
  tricks: Tricks,
  edition: Edition,
  moves: List<(Move, u8)>,
) {
  var raid = arrive(edition, night, tricks: tricks)
  for (move, card) in moves { _ = raid.play(move, calm(card: card)) }
  for card in Card.all { _ = raid.play(:set_down(card), calm()) }
  while not raid.is_over() { expect raid.play(:step, calm()) }
  expect raid.outcome() == :home and raid.turns_left() >= 0
}

fn tricks_held(raid: Raid) -> List<Int> { Trick.all.map(trick => raid.held(trick)) }

test "each craving earns its own trick, only if it's carried home, and not on the last night" {
  (night, left_behind, luck, held) = each(
    (Night.moon, Card.haunch, calm(), [3, 2]),
    (Night.midsummer, Card.haunch, calm(), [3, 2]),
    (Night.moon, Card.egg, calm(), [2, 2]),
    (Night.moon, Card.marrow, calm(), [3, 1]),
    (Night.moon, Card.haunch, restless, [2, 1]),
    (Night.comet, Card.haunch, calm(), [2, 1]),
  )
  tricks = Tricks { lullabies: 2, snatches: 1 }
  var raid = arrive(:second, night, cravings: [:egg, :marrow], tricks: tricks)
  for pile in Pile.all { expect raid.play(:draw(pile), calm(card: 5)) }
  expect raid.play(:set_down(left_behind), calm()) and raid.play(:keep_still, luck)
  while not raid.is_over() {
    expect tricks_held(raid) == [2, 1]
    expect raid.play(:step, luck)
  }

  expect raid.steps_left() == 0 and tricks_held(raid) == held
}

test "a card that isn't craved earns nothing" {
  var raid = arrive(:second, :moon, cravings: [:egg, :marrow])
  for move in [Move.draw(:ferns), Move.draw(:carcass), Move.step] { expect raid.play(move, calm()) }
  expect raid.food_banked() == 4 and tricks_held(raid) == [0, 0]
}

const one_of_each = Tricks { lullabies: 1, snatches: 1 }

test "before you set off, a lullaby sinks her one stage whatever the dice, and is then gone" {
  (rises, stages) = each(
    (0, [Stage.deep, Stage.deep]),
    (1, [Stage.dreaming, Stage.deep]),
    (2, [Stage.nearly_awake, Stage.dreaming]),
  )
  var raid = arrive(each(Edition.second, Edition.third), :fog, tricks: one_of_each)
  for _ in 0..rises { expect raid.play(:draw(:ferns), restless) }
  luck = Luck { card: 0, stir: each(0, 50, 99), sign: 0, glimpse: each(49, 50) }
  expect raid.play(:lullaby, luck)
  expect raid.stages[rises..] == stages
  expect raid.latest().clue.sign == (if luck.glimpse == 49 { none } else { some(Sign.snore) })
  expect (raid.turns_left(), raid.steps_taken, tricks_held(raid)) == (17 - rises, 0, [0, 1])
  expect raid.refusal(:lullaby) == :no_trick
}

test "a hummed step is one lullaby, one turn and one step, and its noise can only stir her" {
  (rises, stir, stages) = each(
    (0, 14, [Stage.deep, Stage.dreaming]),
    (0, 15, [Stage.deep, Stage.deep]),
    (1, 14, [Stage.dreaming, Stage.dreaming]),
    (1, 99, [Stage.dreaming, Stage.deep]),
    (2, 0, [Stage.nearly_awake, Stage.nearly_awake]),
    (2, 15, [Stage.nearly_awake, Stage.dreaming]),
    (2, 99, [Stage.nearly_awake, Stage.dreaming]),
  )
  var raid = arrive(:third, :fog, tricks: Tricks { lullabies: 2 })
  for _ in 0..2 { expect raid.play(:draw(:jaws), calm(card: 4)) }
  expect raid.play(:keep_still, if rises == 2 { restless } else { calm() })
  expect raid.play(:step, if rises > 0 { restless } else { calm() })
  expect (raid.turns_left(), raid.steps_left()) == (14, 2)

  glimpse = each(49, 50)
  expect raid.play(:lullaby, Luck { card: 0, stir, sign: 0, glimpse })
  expect raid.stages[4..] == stages
  sign = if glimpse == 49 { none } else { some(Sign.snore) }
  expect raid.latest() == Turn { deed: :hummed, clue: Clue { noise: 1, sign, is_lullaby: true } }
  expect (raid.turns_left(), raid.steps_left(), tricks_held(raid)) == (13, 1, [1, 0])
}

test "the lullaby that a hummed last step earns comes too late to pay for it" {
  var raid = arrive(:third, :rain, cravings: [:egg, :marrow])
  expect raid.play(:draw(:ferns), calm(card: 5)) and raid.play(:draw(:jaws), calm(card: 2))
  expect raid.play(:step, calm()) and raid.refusal(:lullaby) == :no_trick
  expect raid.play(:step, calm()) and tricks_held(raid) == [1, 0]
  expect raid.refusal(:lullaby) == :over
}

test "a snatch takes the chosen card whatever the dice, with tonight's noise, and is then gone" {
  (night, noise) = each((Night.moon, 3), (Night.rain, 2), (Night.comet, 4))
  var raid = arrive(:second, night, tricks: one_of_each)
  expect raid.play(:snatch(:liver), calm(card: each(0..6)))
  expect raid.finds == [Find { card: :liver, is_carried: true }]
  expect (raid.latest().clue.noise, raid.turns_left(), tricks_held(raid)) == (noise, 15, [1, 0])
  expect raid.refusal(:snatch(:heart)) == :no_trick and raid.snatch_refusal() == :no_trick
}

test "a card that's been found can't be snatched, even if it's set down, and that costs nothing" {
  var raid = arrive(:second, :moon, tricks: one_of_each)
  expect raid.play(:draw(:ferns), calm()) and raid.play(:set_down(:beetle), calm())
  expect raid.refusal(:snatch(:beetle)) == :card_gone and raid.snatch_refusal() is none
  expect not raid.play(:snatch(:beetle), calm()) and tricks_held(raid) == [1, 1]
}

test "a snatch can wake her, and is spent all the same" {
  var raid = arrive(:second, :moon, tricks: one_of_each, luck: restless)
  expect raid.play(:draw(:jaws), restless) and raid.play(:snatch(:beetle), restless)
  expect raid.outcome() == :woke_her and tricks_held(raid) == [1, 0]
}

test "a trick that's held is allowed just when keeping still, a step or a draw is" (
  night: Night,
  edition: Edition,
  moves: List<(Move, u8)>,
) {
  var raid = arrive(edition, night, tricks: Tricks { lullabies: 99, snatches: 99 })
  for (move, die) in moves {
    _ = raid.play(move, calm(card: die))
    like = if edition == :third and raid.is_leaving() { Move.step } else { Move.keep_still }
    expect raid.refusal(:lullaby) == raid.refusal(like)
    for pile in Pile.all {
      for card in raid.cards_in(pile) {
        expect raid.refusal(:snatch(card)) == raid.refusal(:draw(pile))
      }
    }
  }
}
