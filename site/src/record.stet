// The record of the best score, and how it takes in a save. best_score.stet stores it.
import json { Json }

// What a finished season brought home. The seed tells it from other seasons.
pub data Score { seed: Int, food: Int }
pub Score is Json

// The latest score is kept out of `earlier_best`, as a save's own score is, since its finale
// compares it with the others.
pub data Record { earlier_best: Int? = none, latest: Score? = none }
pub Record is Json { earlier_best as "earlier" }

pub fn higher(one: Int?, other: Int?) -> Int? {
  claim result == one or result == other
  claim reaches(result, one) and reaches(result, other)

  (some(first), some(second)) = (one, other) else return if one is none { other } else { one }
  max(first, second)
}

spec fn reaches(best: Int?, score: Int?) -> Bool {
  food = score else return true
  best is some(most) and most >= food
}

pub fn Record.best(self) -> Int? { higher(@earlier_best, @latest?.food) }

pub fn Record.best_besides(self, score: Score?) -> Int? {
  if @latest == score { @earlier_best } else { @best() }
}

// Takes in what a save says: the best before its season, and its score if it's over.
pub fn Record.note(edit self, earlier_best: Int?, score: Score?) {
  claim never panics

  // No best is ever lost, and none is made up.
  claim reaches(@best(), old @best())
  claim reaches(@best(), earlier_best) and reaches(@best(), score?.food)
  claim @best() == old @best() or @best() == earlier_best or @best() == score?.food

  // However often it's noted, a season isn't taken for an earlier one.
  claim @best_besides(score) == higher(old @best_besides(score), earlier_best)

  if score is not none {
    @earlier_best = @best_besides(score)
    @latest = score
  }

  @earlier_best = higher(@earlier_best, earlier_best)
}
