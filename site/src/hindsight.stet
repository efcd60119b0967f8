// A finished raid, turn by turn: what could have been known then, and what was true.
import ./estimate { Estimate }
import ./raid { Deed, Raid }
import ./sleep { Clue, Stage }

// `risk` is the chance that the turn's noise would wake her, going by the clues before it.
pub data Recap { key turn: Size, deed: Deed, clue: Clue, risk: F64, guess: Estimate, truth: Stage }

// No guess uses a later turn's clues. If she woke, that turn's guess is from just before she did.
pub fn recaps(played: Raid) -> List<Recap> {
  claim result.map(recap => recap.truth) == (played.true_stages() else [])

  stages = played.true_stages() else return []
  clues = played.clues()
  var all = List<Recap>()
  for turn, truth in stages {
    clue = clues[turn]
    forecast = estimate.from_clues(clues[..turn]).after_noise(clue.noise)
    risk = forecast.chance(:awake)
    guess = if truth == :awake { forecast } else { estimate.from_clues(clues[..=turn]) }
    all.push(Recap { turn, deed: played.turns[turn].deed, clue, risk, guess, truth })
  }

  all
}

pub fn Recap.was_right(self) -> Bool { @guess.likeliest() == @truth }
