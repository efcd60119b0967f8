// The best estimate of the sleeper's stage, by Bayes' rule. Everything here is worked out from
// clues alone. This file never sees a raid, so it can't peek at the truth.
import ./sleep { Clue, Noise, Sign, Stage, deeper, lighter, lulled, rise_chance, sink_chance }

// The chance of each stage, by its level.
pub type Estimate { chances: [F64; 4] }

const before_arriving = Estimate { chances: [1.0, 0.0, 0.0, 0.0] }

pub fn Estimate.chance(self, stage: Stage) -> F64 { @chances[stage.level] }

// Where she may be after this much noise, before anything more is seen of her. She moves at most
// one stage a turn, so if a lullaby has just sunk her, the noise can only stir her.
pub fn Estimate.after_noise(self, noise: Noise, is_lulled: Bool = false) -> Estimate {
  var chances = [0.0; 4]
  for stage in Stage.all {
    rise = F64(rise_chance(stage, noise)) / 100.0
    sink = if is_lulled { 0.0 } else { F64(sink_chance(stage, noise)) / 100.0 }
    chances[lighter(stage).level] += @chance(stage) * rise
    chances[deeper(stage).level] += @chance(stage) * sink
    chances[stage.level] += @chance(stage) * (1.0 - rise - sink)
  }

  Estimate { chances }
}

fn Estimate.after_lullaby(self) -> Estimate {
  var chances = [0.0; 4]
  for stage in Stage.all { chances[lulled(stage).level] += @chance(stage) }
  Estimate { chances }
}

// Where she may be after a turn's noise, its lullaby or both, leaving out its sign.
pub fn Estimate.after_sound(self, clue: Clue) -> Estimate {
  spec hummed = @after_lullaby().after_noise(clue.noise, is_lulled: true)
  claim if not clue.is_lullaby { identical(result, @after_noise(clue.noise)) }
  claim if clue.is_lullaby {
    identical(result, if clue.noise == 0 { @after_lullaby() } else { hummed })
  }

  if not clue.is_lullaby { return @after_noise(clue.noise) }
  calmed = @after_lullaby()
  if clue.noise == 0 { calmed } else { calmed.after_noise(clue.noise, is_lulled: true) }
}

// Even a missed sign says something, since it shows that she's still asleep.
fn Estimate.after_sign(self, sign: Sign?) -> Estimate {
  var chances = [0.0; 4]
  for stage in sleep.sleeping_stages {
    chances[stage.level] = @chance(stage) * F64(sign?.chance(stage) else 100)
  }

  total = chances.sum()
  for edit chance in chances { chance /= total }
  Estimate { chances }
}

// The estimate after these clues, given that she slept through all of them.
pub fn from_clues(clues: [Clue]) -> Estimate {
  var estimate = before_arriving
  for clue in clues { estimate = estimate.after_sound(clue).after_sign(clue.sign) }

  estimate
}

// However long the night, no clue is skipped or forgotten, and each sound comes before its sign.
pub proof fn every_clue_counts(clues: [Clue], i: Size) {
  require i < clues.size
  claim identical(
    from_clues(clues[..=i]),
    from_clues(clues[..i]).after_sound(clues[i]).after_sign(clues[i].sign),
  )
}

// The chance that she wakes on a turn whose noise is equally likely to be each of these.
pub fn Estimate.risk(self, noises: [Noise]) -> F64 {
  require not noises.is_empty()

  noises.sum(noise => @after_noise(noise).chance(:awake)) / F64(noises.size)
}

// The chance that she wakes on any of this many turns in a row, each with this much noise. She
// never goes back to sleep, so that's the chance that she's awake after the last of them.
pub fn Estimate.risk_over(self, turns: Int, noise: Noise) -> F64 {
  var later = self
  for _ in 0..turns { later = later.after_noise(noise) }
  later.chance(:awake)
}

// A tie goes to the deeper stage.
pub fn Estimate.likeliest(self) -> Stage {
  var best = Stage.deep
  for stage in Stage.all {
    if @chance(stage) > @chance(best) { best = stage }
  }

  best
}

// Each chance is rounded down, and the points that are left go to the stages that lost the most by
// that. So the percentages add up to exactly 100, and a likelier stage of sleep never gets less.
fn Estimate.percents(self) -> List<Int> {
  var points = @chances.map(chance => (chance * 100.0).floor().to_int_clamped(0, 100))

  // The chance of waking is also shown as a risk, so it's rounded as one.
  points[Stage.awake.level] = to_percent(@chance(:awake))
  by_loss =
    sleep.sleeping_stages.sorted_by(stage => F64(points[stage.level]) - @chance(stage) * 100.0)
  for stage in by_loss[..100 - points.sum()] { points[stage.level] += 1 }
  points
}

pub fn Estimate.percent(self, stage: Stage) -> Int { @percents()[stage.level] }

pub fn Estimate.percent_deeper_than(self, stage: Stage) -> Int { @percents()[..stage.level].sum() }

pub fn Estimate.percent_text(self, stage: Stage) -> Text {
  chance_text(@chance(stage), @percent(stage))
}

fn to_percent(chance: F64) -> Int { (chance * 100.0).round().to_int_clamped(0, 100) }

pub fn risk_text(risk: F64) -> Text { chance_text(risk, to_percent(risk)) }

// Only what can't happen is called 0%.
fn chance_text(chance: F64, percent: Int) -> Text {
  if chance > 0.0 and percent == 0 { "<1%" } else { "{percent}%" }
}
