fn percents(estimate: Estimate) -> List<Int> { Stage.all.map(stage => estimate.percent(stage)) }

test "a first tail twitch, worked out by hand" {
  // Noise 2 leaves her 75% deep and 25% dreaming. The twitch weighs those 750 to 875.
  estimate = from_clues([Clue { noise: 2, sign: :tail }])
  expect percents(estimate) == [46, 54, 0, 0]
  expect estimate.likeliest() == :dreaming
  expect risk_text(estimate.risk([4])) == "0%"
}

test "with no signs, the noises alone move the estimate" {
  // She's nearly awake only if both noises raised her, which is 25% of 40%.
  estimate = from_clues([Clue { noise: 2, sign: none }, Clue { noise: 3, sign: none }])
  expect percents(estimate) == [46, 44, 10, 0]
  expect risk_text(estimate.risk([2, 4])) == "7%"
  expect risk_text(estimate.risk([0])) == "0%"
}

test "a silent lullaby moves every stage's share one deeper, and leaves no risk" {
  (sign, shown) = each((some(Sign.snore), "83% 17% 0%"), (none, "50% 50% 0%"))
  clue = Clue { noise: 0, sign, is_lullaby: true }
  estimate = Estimate { chances: [0.2, 0.3, 0.5, 0.0] }.after_sound(clue).after_sign(sign)
  expect sleep.sleeping_stages.map(stage => estimate.percent_text(stage)).join(" ") == shown
  for noise in 1..=4 { expect risk_text(estimate.risk([noise])) == "0%" }
}

fn after_hummed_step(chances: [F64; 4], sign: Sign?) -> Estimate {
  Estimate { chances }.after_sound(Clue { noise: 1, sign, is_lullaby: true }).after_sign(sign)
}

test "a hummed step's lullaby comes first, and then its noise" {
  // The lullaby leaves her in deep sleep, noise 1 makes that 85 to 15, and a twitch weighs those by
  // 10 and 35.
  (sign, shown, whole_way) = each((some(Sign.tail), "62% 38% 0%", "1%"), (none, "85% 15% 0%", "1%"))
  estimate = after_hummed_step([0.6, 0.4, 0.0, 0.0], sign)
  expect sleep.sleeping_stages.map(stage => estimate.percent_text(stage)).join(" ") == shown
  expect (risk_text(estimate.risk([1])), risk_text(estimate.risk_over(2, 1))) == ("0%", whole_way)
}

test "if she was nearly awake, a hummed step leaves her neither awake nor in deep sleep" {
  estimate = after_hummed_step([0.0, 0.0, 1.0, 0.0], none)
  expect Stage.all.map(stage => estimate.percent_text(stage)) == ["0%", "85%", "15%", "0%"]
}

// These are the noises of the beetle, the liver and the great haunch.
expect [1, 3, 4].map(noise => risk_text(Estimate { chances: [0.5, 0.3, 0.2, 0.0] }.risk([noise])))
  == ["5%", "14%", "18%"]

test "a tie goes to the deeper stage" {
  expect Estimate { chances: [0.2, 0.4, 0.4, 0.0] }.likeliest() == :dreaming
}

expect [0.0, 0.001, 0.006, 0.25].map(risk_text) == ["0%", "<1%", "1%", "25%"]

// The model counts rolls of the game's own dice, and reads none of the tables of chances.
fn share_of_rolls(is_counted: fn(sleep.Roll) -> Bool) -> F64 {
  var count = 0.0
  for roll in 0..100 {
    if is_counted(roll) { count += 1.0 }
  }

  count / 100.0
}

// A lullaby sinks her first. Any noise then acts as usual, unless she'd have moved two stages.
fn stage_after(from: Stage, clue: Clue, roll: sleep.Roll) -> Stage {
  if not clue.is_lullaby { return sleep.next_stage(from, clue.noise, roll) }
  sunk = if from == :nearly_awake { Stage.dreaming } else { Stage.deep }
  if clue.noise == 0 { return sunk }
  stirred = sleep.next_stage(sunk, clue.noise, roll)
  if from.level - stirred.level == 2 { sunk } else { stirred }
}

// Adds up every night's sleep that starts at `from`, gives these clues and ends at `to`.
fn chance_of_paths(from: Stage, clues: [Clue], to: Stage) -> F64 {
  clue = clues.first() else return if from == to { 1.0 } else { 0.0 }
  var total = 0.0
  for next in sleep.sleeping_stages {
    moves = share_of_rolls(roll => stage_after(from, clue, roll) == next)
    shows = share_of_rolls(roll => clue.sign is none or sleep.sign_for(next, roll) == clue.sign)
    if moves > 0.0 {
      total += moves * shows * chance_of_paths(next, clues[1..], to)
    }
  }

  total
}

type FewClues = List<Clue> where it.size <= 5

test "the estimate agrees with listing every way that she could have slept" (clues: FewClues) {
  total = Stage.all.sum(stage => chance_of_paths(:deep, clues, stage))
  for stage in Stage.all {
    expected = chance_of_paths(:deep, clues, stage) / total
    expect (from_clues(clues).chance(stage) - expected).abs() < 1e-9
  }
}

test "a risk is the share of sleeps, noises and rolls that wake her" (
  clues: FewClues,
  first: Noise,
  others: List<Noise>,
) {
  noises = [first] + others
  var total = 0.0, waking = 0.0
  for stage in sleep.sleeping_stages {
    chance = chance_of_paths(:deep, clues, stage)
    for noise in noises {
      total += chance
      waking += chance * share_of_rolls(roll => sleep.next_stage(stage, noise, roll) == :awake)
    }
  }

  risk = from_clues(clues).risk(noises)
  expect (risk - waking / total).abs() < 1e-9
  expect (risk_text(risk) == "0%") == (waking == 0.0)
}

// Adds up every way that she could wake within this many steps.
fn chance_of_waking(from: Stage, steps: Int) -> F64 {
  if from == :awake { return 1.0 }
  if steps == 0 { return 0.0 }
  Stage.all.sum(next => {
    moves = share_of_rolls(roll => sleep.next_stage(from, 1, roll) == next)
    if moves > 0.0 { moves * chance_of_waking(next, steps - 1) } else { 0.0 }
  })
}

type FewSteps = Int where 1 <= it <= 5

test "the whole way's risk is the share of sleeps and rolls that wake her on any step" (
  clues: FewClues,
  steps: FewSteps,
) {
  var total = 0.0, waking = 0.0
  for stage in sleep.sleeping_stages {
    chance = chance_of_paths(:deep, clues, stage)
    total += chance
    waking += chance * chance_of_waking(stage, steps)
  }

  risk = from_clues(clues).risk_over(steps, 1)
  expect (risk - waking / total).abs() < 1e-9
  expect (risk_text(risk) == "0%") == (waking == 0.0)
}

test "one step is the whole way, and each further step adds to the risk" (clues: List<Clue>) {
  estimate = from_clues(clues)
  expect estimate.risk_over(1, 1) == estimate.risk([1])

  // All eighteen cards would take thirteen steps.
  for steps in 1..13 {
    expect estimate.risk_over(steps, 1) <= estimate.risk_over(steps + 1, 1)
  }
}

test "the percentages add up to 100, and each is within a point" (clues: List<Clue>) {
  estimate = from_clues(clues)
  expect percents(estimate).sum() == 100
  for stage in Stage.all {
    expect (F64(estimate.percent(stage)) - 100.0 * estimate.chance(stage)).abs() <= 1.0
  }
}

test "no stage is rounded up while one with a better right to the point is rounded down" (
  clues: List<Clue>,
  last_noise: Noise?,
) {
  // The chart's estimate for the turn that woke her is one from after a noise.
  asleep = from_clues(clues)
  estimate = if last_noise is some(noise) { asleep.after_noise(noise) } else { asleep }
  expect estimate.percent(:awake) == to_percent(estimate.chance(:awake))
  for first in sleep.sleeping_stages {
    for second in sleep.sleeping_stages {
      lead = 100.0 * (estimate.chance(first) - estimate.chance(second))
      shown_lead = estimate.percent(first) - estimate.percent(second)
      expect (F64(shown_lead) - lead).abs() <= 1.0 + 1e-9
      if lead > 0.0 { expect shown_lead >= 0 }
    }
  }
}
