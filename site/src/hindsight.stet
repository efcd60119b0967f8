// A finished raid, turn by turn: what could have been known then, and what was true.
import ./deeds { Deed }
import ./estimate { Estimate }
import ./raid { Raid }
import ./sleep { Clue, Stage }

// `risk` is the chance that the turn's noise would wake her, going by the clues before it.
pub data Recap { key turn: Size, deed: Deed, clue: Clue, risk: F64, guess: Estimate, truth: Stage }

// No guess uses a later turn's clues. If she woke, that turn's guess is from just before she did.
spec fn follows_from(recap: Recap, earlier: [Clue], so_far: [Clue]) -> Bool {
  expected = estimate.from_clues(earlier).after_sound(recap.clue)
  identical(recap.risk, expected.chance(:awake))
    and identical(
      recap.guess,
      if recap.truth == :awake { expected } else { estimate.from_clues(so_far) },
    )
}

pub fn recaps(played: Raid) -> List<Recap> {
  claim never panics
  claim result.map(recap => recap.truth) == (played.true_stages() else [])
  claim every i, recap in result {
    recap.turn == i and recap.deed == played.turns[i].deed and recap.clue == played.turns[i].clue
  }

  claim every i, recap in result {
    follows_from(recap, played.clues()[..i], played.clues()[..=i])
  }

  stages = played.true_stages() else return []
  clues = played.clues()
  var all = List<Recap>()
  for turn, truth in stages {
    clue = clues[turn]
    forecast = estimate.from_clues(clues[..turn]).after_sound(clue)
    risk = forecast.chance(:awake)
    guess = if truth == :awake { forecast } else { estimate.from_clues(clues[..=turn]) }
    all.push(Recap { turn, deed: played.turns[turn].deed, clue, risk, guess, truth })
  }

  all
}

pub fn Recap.was_right(self) -> Bool { @guess.likeliest() == @truth }
