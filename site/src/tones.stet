// What each turn sounds like. Like the picture, it tells only what was witnessed.
import ./dice { Luck }
import ./raid { Outcome, Raid }
import ./sleep { Clue, Sign }
import ./tricks { Tricks }

// A tone slides from one pitch to another, in hertz. Its times are in seconds.
pub data Tone {
  start: F64,
  length: F64,
  from: F64,
  to: F64,
  volume: F64 = 0.12,
  is_rough: Bool = false,
}

// A free move makes no noise, so it mustn't sound as if it did.
pub fn tones_between(earlier: Raid, later: Raid) -> List<Tone> {
  if later.turns == earlier.turns { return [] }
  tones_for(later.latest().clue, later.outcome())
}

fn tones_for(clue: Clue, outcome: Outcome?) -> List<Tone> {
  sound = (if clue.is_lullaby { tune() } else { [] }) + clatter(clue.noise)
  sound + match outcome {
    some(:woke_her) => roar()
    some(:home) => chirps()
    none => if clue.sign is some(sign) { sound_of(sign) } else { [] }
  }
}

// There's a knock for each point of noise.
fn clatter(noise: Size) -> List<Tone> {
  List.filled_by(noise, i => Tone {
    start: 0.07 * F64(i),
    length: 0.08,
    from: 380.0 + 90.0 * F64(i),
    to: 140.0,
  })
}

fn tune() -> List<Tone> {
  [(0.0, 659.0), (0.2, 587.0), (0.4, 523.0)].map(((start, from)) => Tone {
    start,
    length: 0.35,
    from,
    to: from,
    volume: 0.07,
  })
}

fn roar() -> List<Tone> {
  [150.0, 163.0, 221.0, 310.0].map(from => Tone {
    start: 0.2,
    length: 1.8,
    from,
    to: from / 3.0,
    is_rough: true,
  })
}

fn chirps() -> List<Tone> {
  [(0.15, 784.0), (0.3, 988.0), (0.45, 1175.0)].map(((start, from)) => Tone {
    start,
    length: 0.2,
    from,
    to: from * 1.25,
  })
}

fn sound_of(sign: Sign) -> List<Tone> {
  match sign {
    :snore => [
      Tone { start: 0.3, length: 0.9, from: 30.0, to: 46.0, volume: 0.25, is_rough: true },
      Tone { start: 1.1, length: 0.7, from: 620.0, to: 380.0, volume: 0.02 },
    ]
    :drool => [Tone { start: 0.45, length: 0.12, from: 420.0, to: 1300.0 }]
    :tail =>
      [0.4, 0.62].map(start => Tone { start, length: 0.2, from: 150.0, to: 50.0, volume: 0.3 })
    :claws => [0.4, 0.5, 0.6].map(start => Tone { start, length: 0.04, from: 1900.0, to: 1200.0 })
    :snort =>
      [0.35, 0.6].map(start => Tone { start, length: 0.2, from: 55.0, to: 130.0, is_rough: true })
    :eyelid =>
      [880.0, 932.0].map(from => Tone { start: 0.35, length: 0.9, from, to: from, volume: 0.04 })
  }
}

test "keeping still on a turn with no sign is silent, and each point of noise is a knock" {
  noise = each(0..=4)
  expect tones_for(Clue { noise, sign: none }, none).size == noise
}

expect tones_for(Clue { noise: 0, sign: :snore, is_lullaby: true }, none)
  == tune() + sound_of(:snore)

expect tones_for(Clue { noise: 1, sign: none, is_lullaby: true }, none) == tune() + clatter(1)

test "no two signs sound alike" (first: Sign, second: Sign) {
  expect (sound_of(first) == sound_of(second)) == (first == second)
}

test "a draw is heard, but setting its card down isn't" {
  luck = Luck { card: 0, stir: 99, sign: 0, glimpse: 99 }
  var tonight = Raid(:first, :moon, [], Tricks {}, luck)
  for (move, is_heard) in [(raid.Move.draw(:ferns), true), (raid.Move.set_down(:beetle), false)] {
    earlier = copy tonight
    expect tonight.play(move, luck)
    expect tones_between(earlier, tonight).is_empty() != is_heard
  }
}
