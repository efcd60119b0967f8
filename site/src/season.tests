import ./cards { Pile }
import ./danger
import ./estimate
import ./sleep { Clue, Stage }

test "a night can't be skipped, and there are five of them" (edition: Edition, seed: Int) {
  var season = Season(edition, seed)
  for night in Night.all {
    expect season.tonight.night == night and not season.is_over()
    expect not season.choose(:next_night)
    expect season.choose(:play(:step))
    expect season.choose(:next_night) == (night != :comet)
  }

  expect season.is_over() and season.raids().size == 5
}

test "free moves can't be used to reroll a turn" (edition: Edition, seed: Int) {
  plain = replay(edition, seed, [:play(:draw(:jaws))])
  fidgety = replay(edition, seed, [:play(:set_down(:egg)), :next_night, :play(:draw(:jaws))])
  expect plain == fidgety
}

// The claims hold for any dice, but the meter is only the best estimate if they're fair.
test "each face of a die, and each card of a pile, comes up as often as the next" {
  var faces = [[0; 100]; 3], picks = [[0; 6]; 6]
  for seed in 0..120_000 {
    luck = luck_for(seed, :fog, 1)
    for die, roll in [luck.stir, luck.sign, luck.glimpse] { faces[die][roll] += 1 }
    for size in 1..=6 { picks[size - 1][luck.card % size] += 1 }
  }

  // Each margin is about five standard deviations.
  for counts in faces { expect counts.all(count => (count - 1200).abs() < 175) }
  for size in 1..=6 {
    expect picks[size - 1][..size].all(count => (count - 120_000 / size).abs() < 850)
  }
}

// Says which fifth of its range each of a turn's four dice fell in.
fn fifths(luck: Luck) -> List<Int> {
  [luck.card / 12, luck.stir / 20, luck.sign / 20, luck.glimpse / 20]
}

test "no die tells of another, on its own turn, the next turn or the next night" {
  rolls = List.filled_by(10_000, seed => {
    [luck_for(seed, :rain, 1), luck_for(seed, :rain, 2), luck_for(seed, :fog, 1)].flat_map(fifths)
  })

  for later in 0..12 {
    for earlier in 0..later {
      var pairs = [0; 25]
      for dice in rolls { pairs[5 * dice[earlier] + dice[later]] += 1 }
      expect pairs.all(count => (count - 400).abs() < 100)
    }
  }
}

test "a night's cravings tell nothing of each other, or of its dice" {
  var pairs = [[0; 30]; 8], both = [0; 36]
  for seed in 0..12_000 {
    [fern, meat] = cravings_for(:second, seed, :moon).map(card => Int(card) % 6) else {
      panic("there are two")
    }

    both[6 * fern + meat] += 1
    for die, fifth in fifths(luck_for(seed, :moon, 1)) {
      pairs[die][5 * fern + fifth] += 1
      pairs[4 + die][5 * meat + fifth] += 1
    }
  }

  expect both.all(count => (count - 333).abs() < 90)
  for counts in pairs { expect counts.all(count => (count - 400).abs() < 100) }
}

test "cravings change no draw, noise, sign or weight" (seed: Int, choices: List<Choice>) {
  plain = choices.filter(choice => choice is not :play(:lullaby | :snatch(_)))
  before = replay(:first, seed, choices).tonight
  after = replay(each(Edition.second, Edition.third), seed, plain).tonight
  expect (after.turns, after.finds, after.weight()) == (before.turns, before.finds, before.weight())
}

test "no two turns of a season share their dice" {
  var seen = List<Luck>()
  for night in Night.all {
    for turn in 0..=night.turns {
      expect not seen.has(luck_for(1, night, turn))
      seen.push(luck_for(1, night, turn))
    }
  }
}

test "every turn is played with its own dice" (edition: Edition, seed: Int, moves: List<Move>) {
  way_home = cards.Card.all.map(card => Move.set_down(card)) + List.filled(18, Move.step)
  var season = Season(edition, seed)
  for night in Night.all {
    cravings = cravings_for(edition, seed, night)
    tricks = season.tonight.tricks_at_dusk
    luck = luck_for(seed, night, 0)
    hums = edition == :third
    var model = Raid(night, luck, cravings: cravings, tricks: tricks, has_hummed_steps: hums)
    var turn = 1
    for move in moves + way_home {
      is_allowed = model.play(move, luck_for(seed, night, turn))
      if is_allowed and move is not :set_down(_) | :pick_up(_) { turn += 1 }
      expect season.choose(:play(move)) == is_allowed
    }

    expect season.tonight == model
    expect season.choose(:next_night) == (night != :comet)
  }
}

// A fair player, who is bolder when the clues say that it's safe.
fn sensible_move(tonight: Raid, clues: [Clue]) -> Move {
  guess = estimate.from_clues(clues)
  if guess.chance(:nearly_awake) > 0.25 and tonight.spare_turns() > 0 { return :keep_still }
  if tonight.is_leaving() or tonight.spare_turns() <= 2 { return :step }
  piles: List<Pile> = if guess.chance(:deep) > 0.6 { [:jaws, :carcass] } else { [:carcass] }
  :draw(piles.first_where(pile => not tonight.cards_in(pile).is_empty()) else :ferns)
}

// Goes straight home on each night before this one.
fn skip_to(seed: Int, night: Night) -> Season {
  var season = Season(:second, seed)
  for _ in 1..night.number() {
    expect season.choose(:play(:step)) and season.choose(:next_night)
  }

  season
}

fn play_night(seed: Int, night: Night, reads_signs: Bool) -> Raid {
  var season = skip_to(seed, night)
  while not season.tonight.is_over() {
    clues = season.tonight.clues()
      .map(clue => if reads_signs { clue } else { Clue { ..clue, sign: none } })
    expect season.choose(:play(sensible_move(season.tonight, clues)))
  }

  season.tonight
}

test "it pays to read the signs" {
  var watchful = 0, heedless = 0
  for seed in 0..500 {
    watchful += play_night(seed, :moon, true).food_banked()
    heedless += play_night(seed, :moon, false).food_banked()
  }

  expect watchful * 10 > heedless * 12
}

test "over many raids, she's nearly awake about as often as the meter says" {
  night = Night.all[each(0..5)]

  // Turns are grouped by what the meter said: under a third, under two thirds, or more.
  var turns = [0.0; 3], predicted = [0.0; 3], actual = [0.0; 3]
  for seed in 0..1500 {
    played = play_night(seed, night, true)
    clues = played.clues()
    for i, stage in played.true_stages() else panic("the raid is over") {
      if stage == :awake { continue }
      chance = estimate.from_clues(clues[..=i]).chance(:nearly_awake)
      group = (chance * 3.0).floor().to_int_clamped(0, 2)
      turns[group] += 1.0
      predicted[group] += chance
      if stage == :nearly_awake { actual[group] += 1.0 }
    }
  }

  for group in 0..3 {
    expect turns[group] > 500.0
    expect (predicted[group] - actual[group]).abs() / turns[group] < 0.04
  }
}

test "on the turns whose sign is missed, she's in each stage about as often as the meter says" {
  night = each(Night.rain, Night.fog)
  var turns = 0.0, surplus = [0.0; 3]
  for seed in 0..1500 {
    played = play_night(seed, night, true)
    clues = played.clues()
    for i, truth in played.true_stages() else panic("the raid is over") {
      if truth == :awake or clues[i].sign is not none { continue }
      guess = estimate.from_clues(clues[..=i])
      turns += 1.0
      surplus[truth.level] += 1.0
      for stage in sleep.sleeping_stages { surplus[stage.level] -= guess.chance(stage) }
    }
  }

  expect turns > 5000.0
  for count in surplus { expect count.abs() / turns < 0.02 }
}

// Plays a season at random.
fn fingerprint(seed: Int) -> Int {
  var season = Season(:first, seed), dice = random.new(seed)
  while not season.is_over() {
    card = cards.Card.all[dice.below(18)]
    moves: List<Move> = [:draw(card.pile), :draw(card.pile), :keep_still, :step, :set_down(card)]
    _ = season.choose(:play(moves[dice.below(5)])) or season.choose(:next_night)
  }

  digest(season)
}

// Boils a finished season's stages, clues and food down to a number.
fn digest(season: Season) -> Int {
  var sum = 0
  for played in season.raids() {
    for i, stage in played.true_stages() else panic("the raid is over") {
      clue = played.turns[i].clue
      sign = clue.sign.map(seen => Int(seen)) else 6
      sum = (sum * 31 + 100 * stage.level + 10 * clue.noise + sign) % 1_000_003
    }

    sum = (sum * 31 + played.food_banked()) % 1_000_003
  }

  sum
}

test "seasons of the first edition play just as they did before there was a second" {
  // The last version that had no editions gave this sum.
  expect List.filled_by(300, fingerprint).sum() == 147_057_041
}

// Digs for the cravings, and tries a trick at random, whether or not it's held.
fn tricky_move(tonight: Raid, edit dice: random.Rng) -> Move {
  if dice.below(12) == 0 { return :lullaby }
  if dice.below(12) == 0 { return :snatch(Card.all[dice.below(18)]) }
  if tonight.spare_turns() < 0 { return :set_down(Card.all[dice.below(18)]) }
  guess = estimate.from_clues(tonight.clues())
  if guess.chance(:nearly_awake) > 0.4 and tonight.spare_turns() > 0 { return :keep_still }
  if tonight.is_leaving() or tonight.spare_turns() <= 3 { return :step }
  :draw(Pile.all[dice.below(3)])
}

// Plays a season with tricks, and boils down which moves were allowed and all that came of them.
fn fingerprint_with_tricks(edition: Edition, seed: Int) -> Int {
  var season = Season(edition, seed), dice = random.new(seed), sum = 0
  while not season.is_over() {
    is_humming = season.tonight.is_leaving() and dice.below(3) == 0
    move = if is_humming { Move.lullaby } else { tricky_move(season.tonight, edit dice) }
    is_allowed = season.choose(:play(move))
    guess = danger.reading(season.tonight)
    seen = [if is_allowed { 1 } else { 0 }, season.tonight.steps_left(), guess.percent(:dreaming)]
    for number in seen { sum = (sum * 31 + number) % 1_000_003 }
    _ = season.choose(:next_night)
  }

  sum + digest(season)
}

test "seasons of the second edition play just as they did before there was a third" {
  // The last version that had no hummed steps gave this sum.
  expect List.filled_by(300, seed => fingerprint_with_tricks(:second, seed)).sum() == 298_000_087
}

test "seasons of the third edition play just as they always have" {
  // The version that this test was added to gave this sum.
  expect List.filled_by(300, seed => fingerprint_with_tricks(:third, seed)).sum() == 301_801_431
}

test "over many seasons, the food and the tricks agree with a tally that's kept beside them" {
  edition = each(Edition.second, Edition.third)
  var used = [0, 0]
  for seed in 0..300 {
    var season = Season(edition, seed), dice = random.new(seed), held = [0, 0], food = 0
    for night in Night.all {
      while not season.tonight.is_over() {
        move = tricky_move(season.tonight, edit dice)
        if season.choose(:play(move)) and move is :lullaby | :snatch(_) {
          kind = if move == :lullaby { 0 } else { 1 }
          expect held[kind] > 0
          held[kind] -= 1
          used[kind] += 1
        }
      }

      for find in season.tonight.finds {
        if season.tonight.outcome() != :home or not find.is_carried { continue }
        food += find.card.food * (if night == :comet { 2 } else { 1 })
        kind = cravings_for(edition, seed, night).find(find.card) else continue
        food += 12
        if night != :comet { held[kind] += 1 }
      }

      _ = season.choose(:next_night)
      expect season.food() == food
      expect Trick.all.map(trick => season.tonight.held(trick)) == held
    }
  }

  expect used.all(count => count > 100)
}

test "over many escapes, she wakes about as often as the whole way's risk says" {
  var predicted = 0.0, actual = 0.0
  for seed in 0..8000 {
    var season = skip_to(seed, :rain)
    for pile in [Pile.jaws, Pile.jaws, Pile.carcass] { _ = season.choose(:play(:draw(pile))) }
    if season.tonight.is_over() { continue }
    predicted += danger.escape_risk(season.tonight)
    while not season.tonight.is_over() { expect season.choose(:play(:step)) }
    if season.tonight.outcome() == :woke_her { actual += 1.0 }
  }

  // The margin is about four standard deviations.
  expect predicted > 700.0 and (predicted - actual).abs() < 110.0
}

test "over many hummed steps, she's in each stage about as often as the meter says" {
  var hums = 0.0, surplus = [0.0; 4]
  for seed in 0..8000 {
    luck = luck_for(seed, :rain, 0)
    var played = Raid(:rain, luck, tricks: Tricks { lullabies: 1 }, has_hummed_steps: true)
    for move in [Move.draw(:jaws), Move.draw(:jaws), Move.draw(:carcass), Move.step, Move.lullaby] {
      if move == :lullaby { expect danger.risk(played, move) == 0.0 }
      _ = played.play(move, luck_for(seed, :rain, played.turns.size))
    }

    if played.latest().deed != :hummed { continue }
    guess = danger.reading(played)
    while played.play(:step, luck) {}
    hums += 1.0
    surplus[(played.true_stages() else panic("the raid is over"))[5].level] += 1.0
    for stage in Stage.all { surplus[stage.level] -= guess.chance(stage) }
  }

  // The margin is about four standard deviations.
  expect hums > 6000.0 and surplus[Stage.awake.level] == 0.0
  for count in surplus { expect count.abs() < 120.0 }
}
