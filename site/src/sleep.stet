// How the tyrant sleeps: how noise moves her between stages, and which signs each stage gives.
// Nothing here rolls a die. The caller passes the rolls in, so the claims cover every one of them.

pub const loudest = 4

pub type Noise = Int where 0 <= it <= loudest
pub type Percent = Int where 0 <= it <= 100

// A roll of a hundred-sided die.
pub type Roll = Int where 0 <= it < 100

pub table Stage | level: Int | label: Str {
  deep          | 0          | "Deep sleep"
  dreaming      | 1          | "Dreaming"
  nearly_awake  | 2          | "Nearly awake"
  awake         | 3          | "Awake"
}

pub const sleeping_stages: List<Stage> = [:deep, :dreaming, :nearly_awake]

pub table lighter(stage: Stage) -> Stage {
  :deep     => :dreaming
  :dreaming => :nearly_awake
  else      => :awake
}

pub table deeper(stage: Stage) -> Stage {
  :awake        => :awake
  :nearly_awake => :dreaming
  else          => :deep
}

// The chance that a turn with this much noise leaves her one stage lighter.
pub table rise_chance(stage: Stage, noise: Noise) -> Percent {
  :awake        | _ => 0
  :nearly_awake | 0 => 0
  :nearly_awake | 1 => 25
  :nearly_awake | 2 => 50
  :nearly_awake | 3 => 70
  :nearly_awake | _ => 90
  _             | 0 => 5
  _             | 1 => 15
  _             | 2 => 25
  _             | 3 => 40
  _             | _ => 60
}

// The chance that it leaves her one stage deeper.
pub table sink_chance(stage: Stage, noise: Noise) -> Percent {
  :deep or :awake | _ => 0
  :dreaming       | 0 => 40
  :nearly_awake   | 0 => 65
  _               | 1 => 20
  _               | 2 => 10
  _               | 3 => 5
  _               | _ => 0
}

// No roll means both rising and sinking, so each happens as often as its table says.
claim every stage: Stage {
  every noise: Noise { rise_chance(stage, noise) + sink_chance(stage, noise) <= 100 }
}

pub fn next_stage(stage: Stage, noise: Noise, roll: Roll) -> Stage {
  claim -1 <= result.level - stage.level <= 1
  claim if result == :awake and stage != :awake { stage == :nearly_awake and noise > 0 }

  // She rises and sinks on as many rolls as the tables say, which is what the meter goes by.
  claim (result.level > stage.level) == (roll < rise_chance(stage, noise))
  claim (result.level < stage.level) == (99 - roll < sink_chance(stage, noise))

  if roll < rise_chance(stage, noise) { return lighter(stage) }
  if roll >= 100 - sink_chance(stage, noise) { return deeper(stage) }
  stage
}

// A lullaby leaves nothing to the dice.
pub fn lulled(stage: Stage) -> Stage {
  claim if stage != :awake { result.level == max(0, stage.level - 1) }

  deeper(stage)
}

// A lullaby that's hummed over a noise works first, and the noise may then stir her. It can't sink
// her as well, or she'd go from nearly awake to deep sleep in one turn.
pub fn hummed_over(stage: Stage, noise: Noise, roll: Roll) -> Stage {
  claim -1 <= result.level - stage.level <= 1
  claim if stage != :awake { result != :awake }

  // It stirs her on as many rolls as the table says for the stage that the lullaby left her in.
  spec rise = if roll < rise_chance(lulled(stage), noise) { 1 } else { 0 }
  claim if stage != :awake { result.level == max(0, stage.level - 1) + rise }

  // With the same luck, the lullaby never leaves her nearer to waking than the noise alone would.
  claim result.level <= next_stage(stage, noise, roll).level

  calmed = lulled(stage)
  if roll < rise_chance(calmed, noise) { lighter(calmed) } else { calmed }
}

// With the same luck, being quieter never leaves her nearer to waking.
pub proof fn quieter_is_never_worse(stage: Stage, quiet: Noise, loud: Noise, roll: Roll) {
  require quiet <= loud
  claim next_stage(stage, quiet, roll).level <= next_stage(stage, loud, roll).level
}

// The numbers are how often she gives each sign, out of a hundred turns in that stage.
pub table Sign | label: Str    | deep: Percent | dreaming: Percent | nearly_awake: Percent {
  snore        | "Snore"       | 50            | 10                | 3
  drool        | "Drool"       | 30            | 15                | 5
  tail         | "Tail twitch" | 10            | 35                | 12
  claws        | "Claw flex"   | 5             | 30                | 5
  snort        | "Snort"       | 3             | 6                 | 35
  eyelid       | "Eye flicker" | 2             | 4                 | 40
}

pub fn Sign.chance(self, stage: Stage) -> Percent {
  match stage {
    :deep => @deep
    :dreaming => @dreaming
    :nearly_awake => @nearly_awake
    :awake => 0
  }
}

// Every sign is unreliable: she can give it in any stage of sleep.
claim every sign: Sign {
  every stage: Stage { stage == :awake or sign.chance(stage) > 0 }
}

// The sign that she gives on this roll. Once she's awake, she gives none.
pub fn sign_for(stage: Stage, roll: Roll) -> Sign? {
  claim (result is none) == (stage == :awake)

  // Each sign comes on a run of just as many of the rolls as its table says.
  claim every sign: Sign {
    first = Sign.all[..Int(sign)].sum(earlier => earlier.chance(stage))
    end = first + sign.chance(stage)
    end <= 100 and (result == sign) == (first <= roll < end)
  }

  var threshold = 0
  for sign in Sign.all {
    threshold += sign.chance(stage)
    if roll < threshold { return sign }
  }

  none
}

// All that the scavenger learns about the sleeper in a turn. The sign is none if it was missed.
// A lullaby's turn has no noise, unless it's a hummed step.
pub data Clue { noise: Noise, sign: Sign?, is_lullaby: Bool = false }
