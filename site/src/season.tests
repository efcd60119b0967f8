import random
import ./players { tricky_move }

test "a night can't be skipped, and there are five of them" (edition: Edition, seed: Int) {
  var season = Season(edition, seed)
  for night in Night.all {
    expect season.tonight.night == night and not season.is_over()
    expect not season.choose(:next_night)
    expect season.choose(:play(:step))
    expect season.choose(:next_night) == (night != :comet)
  }

  expect season.is_over() and season.raids().size == 5
}

test "free moves can't be used to reroll a turn" (edition: Edition, seed: Int) {
  plain = replay(edition, seed, [:play(:draw(:jaws))])
  fidgety = replay(edition, seed, [:play(:set_down(:egg)), :next_night, :play(:draw(:jaws))])
  expect plain == fidgety
}

test "every turn is played with its own dice" (edition: Edition, seed: Int, moves: List<Move>) {
  way_home = Card.all.map(card => Move.set_down(card)) + List.filled(18, Move.step)
  var season = Season(edition, seed)
  for night in Night.all {
    cravings = cravings_for(edition, seed, night)
    tricks = season.tonight.tricks_at_dusk
    luck = luck_for(seed, night, 0)
    var model = Raid(edition, night, cravings, tricks, luck)
    expect model.has_hummed_steps == (edition == :third)
    var turn = 1
    for move in moves + way_home {
      is_allowed = model.play(move, luck_for(seed, night, turn))
      if is_allowed and move is not :set_down(_) | :pick_up(_) { turn += 1 }
      expect season.choose(:play(move)) == is_allowed
    }

    expect season.tonight == model
    expect season.choose(:next_night) == (night != :comet)
  }
}

test "over many seasons, the food and the tricks agree with a tally that's kept beside them" {
  edition = each(Edition.second, Edition.third)
  var used = [0, 0]
  for seed in 0..300 {
    var season = Season(edition, seed), dice = random.new(seed), held = [0, 0], food = 0
    for night in Night.all {
      while not season.tonight.is_over() {
        move = tricky_move(season.tonight, edit dice)
        if season.choose(:play(move)) and move is :lullaby | :snatch(_) {
          kind = if move == :lullaby { 0 } else { 1 }
          expect held[kind] > 0
          held[kind] -= 1
          used[kind] += 1
        }
      }

      for find in season.tonight.finds {
        if season.tonight.outcome() != :home or not find.is_carried { continue }
        food += find.card.food * (if night == :comet { 2 } else { 1 })
        kind = cravings_for(edition, seed, night).find(find.card) else continue
        food += 12
        if night != :comet { held[kind] += 1 }
      }

      _ = season.choose(:next_night)
      expect season.food() == food
      expect Trick.all.map(trick => season.tonight.held(trick)) == held
    }
  }

  expect used.all(count => count > 100)
}
