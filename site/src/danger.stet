// What the danger meter says of a raid. The page and the claims here use the same functions.
import ./estimate { Estimate }
import ./raid { Move, Raid, step_noise }

pub fn reading(tonight: Raid) -> Estimate {
  claim never panics
  claim identical(result, estimate.from_clues(tonight.clues()))

  estimate.from_clues(tonight.clues())
}

// The chance that a move wakes her. The move has to be one that takes a turn.
pub fn risk(tonight: Raid, move: Move) -> F64 {
  require not tonight.possible_noises(move).is_empty()
  claim never panics
  claim if move == :lullaby {
    result == 0.0
  } else {
    identical(result, reading(tonight).risk(tonight.possible_noises(move)))
  }

  // A hummed step makes a noise, but only once she's too deeply asleep for it to wake her.
  if move == :lullaby { return 0.0 }
  reading(tonight).risk(tonight.possible_noises(move))
}

// The chance that she wakes before the scavenger is home, if it takes only plain steps from now.
pub fn escape_risk(tonight: Raid) -> F64 {
  claim never panics
  claim identical(result, reading(tonight).risk_over(tonight.steps_left(), step_noise))

  reading(tonight).risk_over(tonight.steps_left(), step_noise)
}

spec fn have_same_clues(first: Raid, second: Raid) -> Bool {
  first.turns.map(turn => turn.clue) == second.turns.map(turn => turn.clue)
}

// The two raids may differ in anything else, such as her stages or the night.
pub proof fn meter_uses_only_clues(first: Raid, second: Raid) {
  require have_same_clues(first, second)
  claim identical(reading(first), reading(second))
}

// A move's risk also goes by the weather and the cards, whose noises the piles show.
pub proof fn risk_uses_only_what_is_seen(first: Raid, second: Raid, move: Move) {
  require have_same_clues(first, second), first.night == second.night, first.finds == second.finds
  require first.refusal(move) is none and move is not :set_down(_) | :pick_up(_)
  claim identical(risk(first, move), risk(second, move))
}

// The whole way's risk goes by nothing but the clues and the number of turns that's shown.
pub proof fn escape_risk_uses_only_what_is_seen(first: Raid, second: Raid) {
  require have_same_clues(first, second), first.steps_left() == second.steps_left()
  claim identical(escape_risk(first), escape_risk(second))
}

// While she sleeps, her stage can't be told from which moves are offered, or from when a raid ends.
pub proof fn moves_give_nothing_away(first: Raid, second: Raid, move: Move) {
  require first.night == second.night, first.finds == second.finds, first.turns == second.turns
  require first.tricks_at_dusk == second.tricks_at_dusk
  require first.has_hummed_steps == second.has_hummed_steps
  require first.outcome() != :woke_her, second.outcome() != :woke_her
  claim first.refusal(move) == second.refusal(move) and first.outcome() == second.outcome()
  claim first.steps_left() == second.steps_left() and first.spare_turns() == second.spare_turns()
}
