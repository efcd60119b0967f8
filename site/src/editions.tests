// An edition has to go on playing as it did, since a save is rebuilt by its rules.
import random
import ./cards { Card }
import ./danger
import ./players { tricky_move }
import ./raid { Move }
import ./season { Choice, Season, replay }

// Boils a finished season's stages, clues and food down to a number.
fn digest(season: Season) -> Int {
  var sum = 0
  for played in season.raids() {
    for i, stage in played.true_stages() else panic("the raid is over") {
      clue = played.turns[i].clue
      sign = clue.sign.map(seen => Int(seen)) else 6
      sum = (sum * 31 + 100 * stage.level + 10 * clue.noise + sign) % 1_000_003
    }

    sum = (sum * 31 + played.food_banked()) % 1_000_003
  }

  sum
}

// Plays a season at random.
fn fingerprint(edition: Edition, seed: Int) -> Int {
  var season = Season(edition, seed), dice = random.new(seed)
  while not season.is_over() {
    card = Card.all[dice.below(18)]
    moves: List<Move> = [:draw(card.pile), :draw(card.pile), :keep_still, :step, :set_down(card)]
    _ = season.choose(:play(moves[dice.below(5)])) or season.choose(:next_night)
  }

  digest(season)
}

test "seasons of the first edition play just as they did before there was a second" {
  // The last version that had no editions gave this sum.
  expect List.filled_by(300, seed => fingerprint(:first, seed)).sum() == 147_057_041
}

// Plays a season with tricks, and boils down which moves were allowed and all that came of them.
fn fingerprint_with_tricks(edition: Edition, seed: Int) -> Int {
  var season = Season(edition, seed), dice = random.new(seed), sum = 0
  while not season.is_over() {
    is_humming = season.tonight.is_leaving() and dice.below(3) == 0
    move = if is_humming { Move.lullaby } else { tricky_move(season.tonight, edit dice) }
    is_allowed = season.choose(:play(move))
    guess = danger.reading(season.tonight)
    seen = [if is_allowed { 1 } else { 0 }, season.tonight.steps_left(), guess.percent(:dreaming)]
    for number in seen { sum = (sum * 31 + number) % 1_000_003 }
    _ = season.choose(:next_night)
  }

  sum + digest(season)
}

test "seasons of the second edition play just as they did before there was a third" {
  // The last version that had no hummed steps gave this sum.
  expect List.filled_by(300, seed => fingerprint_with_tricks(:second, seed)).sum() == 298_000_087
}

test "seasons of the third edition play just as they always have" {
  // The version that this test was added to gave this sum.
  expect List.filled_by(300, seed => fingerprint_with_tricks(:third, seed)).sum() == 301_801_431
}

test "cravings change no draw, noise, sign or weight" (seed: Int, choices: List<Choice>) {
  plain = choices.filter(choice => choice is not :play(:lullaby | :snatch(_)))
  before = replay(:first, seed, choices).tonight
  after = replay(each(Edition.second, Edition.third), seed, plain).tonight
  expect (after.turns, after.finds, after.weight()) == (before.turns, before.finds, before.weight())
}
