// The claims hold for any dice, but the meter is only the best estimate if they're fair.
import ./cravings { cravings_for }

test "each face of a die, and each card of a pile, comes up as often as the next" {
  var faces = [[0; 100]; 3], picks = [[0; 6]; 6]
  for seed in 0..120_000 {
    luck = luck_for(seed, :fog, 1)
    for die, roll in [luck.stir, luck.sign, luck.glimpse] { faces[die][roll] += 1 }
    for size in 1..=6 { picks[size - 1][luck.card % size] += 1 }
  }

  // Each margin is about five standard deviations.
  for counts in faces { expect counts.all(count => (count - 1200).abs() < 175) }
  for size in 1..=6 {
    expect picks[size - 1][..size].all(count => (count - 120_000 / size).abs() < 850)
  }
}

// Says which fifth of its range each of a turn's four dice fell in.
fn fifths(luck: Luck) -> List<Int> {
  [luck.card / 12, luck.stir / 20, luck.sign / 20, luck.glimpse / 20]
}

test "no die tells of another, on its own turn, the next turn or the next night" {
  rolls = List.filled_by(10_000, seed => {
    [luck_for(seed, :rain, 1), luck_for(seed, :rain, 2), luck_for(seed, :fog, 1)].flat_map(fifths)
  })

  for later in 0..12 {
    for earlier in 0..later {
      var pairs = [0; 25]
      for dice in rolls { pairs[5 * dice[earlier] + dice[later]] += 1 }
      expect pairs.all(count => (count - 400).abs() < 100)
    }
  }
}

test "a night's cravings tell nothing of each other, or of its dice" {
  var pairs = [[0; 30]; 8], both = [0; 36]
  for seed in 0..12_000 {
    [fern, meat] = cravings_for(:second, seed, :moon).map(card => Int(card) % 6) else {
      panic("there are two")
    }

    both[6 * fern + meat] += 1
    for die, fifth in fifths(luck_for(seed, :moon, 1)) {
      pairs[die][5 * fern + fifth] += 1
      pairs[4 + die][5 * meat + fifth] += 1
    }
  }

  expect both.all(count => (count - 333).abs() < 90)
  for counts in pairs { expect counts.all(count => (count - 400).abs() < 100) }
}

test "no two turns of a season share their dice" {
  var seen = List<Luck>()
  for night in Night.all {
    for turn in 0..=night.turns {
      expect not seen.has(luck_for(1, night, turn))
      seen.push(luck_for(1, night, turn))
    }
  }
}
