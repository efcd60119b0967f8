// The meter and the risks, beside what really happens in many raids.
import ./cards { Pile }
import ./dice { luck_for }
import ./editions { Edition }
import ./nights { Night }
import ./season { Season }
import ./sleep { Clue, Stage }
import ./tricks { Tricks }

// A fair player, who is bolder when the clues say that it's safe.
fn sensible_move(tonight: Raid, clues: [Clue]) -> Move {
  guess = estimate.from_clues(clues)
  if guess.chance(:nearly_awake) > 0.25 and tonight.spare_turns() > 0 { return :keep_still }
  if tonight.is_leaving() or tonight.spare_turns() <= 2 { return :step }
  piles: List<Pile> = if guess.chance(:deep) > 0.6 { [:jaws, :carcass] } else { [:carcass] }
  :draw(piles.first_where(pile => not tonight.cards_in(pile).is_empty()) else :ferns)
}

// Goes straight home on each night before this one.
fn skip_to(edition: Edition, seed: Int, night: Night) -> Season {
  var season = Season(edition, seed)
  for _ in 1..night.number() {
    expect season.choose(:play(:step)) and season.choose(:next_night)
  }

  season
}

fn play_night(edition: Edition, seed: Int, night: Night, reads_signs: Bool) -> Raid {
  var season = skip_to(edition, seed, night)
  while not season.tonight.is_over() {
    clues = season.tonight.clues()
      .map(clue => if reads_signs { clue } else { Clue { ..clue, sign: none } })
    expect season.choose(:play(sensible_move(season.tonight, clues)))
  }

  season.tonight
}

test "it pays to read the signs" {
  var watchful = 0, heedless = 0
  for seed in 0..500 {
    watchful += play_night(:second, seed, :moon, true).food_banked()
    heedless += play_night(:second, seed, :moon, false).food_banked()
  }

  expect watchful * 10 > heedless * 12
}

test "over many raids, she's nearly awake about as often as the meter says" {
  night = Night.all[each(0..5)]

  // Turns are grouped by what the meter said: under a third, under two thirds, or more.
  var turns = [0.0; 3], predicted = [0.0; 3], actual = [0.0; 3]
  for seed in 0..1500 {
    played = play_night(:second, seed, night, true)
    clues = played.clues()
    for i, stage in played.true_stages() else panic("the raid is over") {
      if stage == :awake { continue }
      chance = estimate.from_clues(clues[..=i]).chance(:nearly_awake)
      group = (chance * 3.0).floor().to_int_clamped(0, 2)
      turns[group] += 1.0
      predicted[group] += chance
      if stage == :nearly_awake { actual[group] += 1.0 }
    }
  }

  for group in 0..3 {
    expect turns[group] > 500.0
    expect (predicted[group] - actual[group]).abs() / turns[group] < 0.04
  }
}

test "on the turns whose sign is missed, she's in each stage about as often as the meter says" {
  night = each(Night.rain, Night.fog)
  var turns = 0.0, surplus = [0.0; 3]
  for seed in 0..1500 {
    played = play_night(:second, seed, night, true)
    clues = played.clues()
    for i, truth in played.true_stages() else panic("the raid is over") {
      if truth == :awake or clues[i].sign is not none { continue }
      guess = estimate.from_clues(clues[..=i])
      turns += 1.0
      surplus[truth.level] += 1.0
      for stage in sleep.sleeping_stages { surplus[stage.level] -= guess.chance(stage) }
    }
  }

  expect turns > 5000.0
  for count in surplus { expect count.abs() / turns < 0.02 }
}

test "over many escapes, she wakes about as often as the whole way's risk says" {
  var predicted = 0.0, actual = 0.0
  for seed in 0..8000 {
    var season = skip_to(:second, seed, :rain)
    for pile in [Pile.jaws, Pile.jaws, Pile.carcass] { _ = season.choose(:play(:draw(pile))) }
    if season.tonight.is_over() { continue }
    predicted += escape_risk(season.tonight)
    while not season.tonight.is_over() { expect season.choose(:play(:step)) }
    if season.tonight.outcome() == :woke_her { actual += 1.0 }
  }

  // The margin is about four standard deviations.
  expect predicted > 700.0 and (predicted - actual).abs() < 110.0
}

test "over many hummed steps, she's in each stage about as often as the meter says" {
  var hums = 0.0, surplus = [0.0; 4]
  for seed in 0..8000 {
    luck = luck_for(seed, :rain, 0)
    var played = Raid(:third, :rain, [], Tricks { lullabies: 1 }, luck)
    for move in [Move.draw(:jaws), Move.draw(:jaws), Move.draw(:carcass), Move.step, Move.lullaby] {
      if move == :lullaby { expect risk(played, move) == 0.0 }
      _ = played.play(move, luck_for(seed, :rain, played.turns.size))
    }

    if played.latest().deed != :hummed { continue }
    guess = reading(played)
    while played.play(:step, luck) {}
    hums += 1.0
    surplus[(played.true_stages() else panic("the raid is over"))[5].level] += 1.0
    for stage in Stage.all { surplus[stage.level] -= guess.chance(stage) }
  }

  // The margin is about four standard deviations.
  expect hums > 6000.0 and surplus[Stage.awake.level] == 0.0
  for count in surplus { expect count.abs() < 120.0 }
}
