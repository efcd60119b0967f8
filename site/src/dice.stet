// The dice. They follow from the season's seed, so a season plays the same each time it's rebuilt.
import random
import ./nights { Night }
import ./sleep { Roll }

// The dice for one turn: which card is drawn, how she stirs, which sign she gives, and whether
// that sign is noticed.
pub data Luck { card: Size, stir: Roll, sign: Roll, glimpse: Roll }

// Each turn has dice of its own, so a free move or a refused one doesn't change what comes next.
pub fn luck_for(seed: Int, night: Night, turn: Size) -> Luck {
  var dice = random.stream(seed, night.number() * 100 + turn)

  // Every size of pile divides 60, so no card is favored.
  card = dice.below(60)
  Luck { card, stir: dice.below(100), sign: dice.below(100), glimpse: dice.below(100) }
}
