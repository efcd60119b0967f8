// The five nights of a season, in order. A night changes how loud the cards are and how many signs
// are missed, but never how she sleeps. So the clues alone are enough to estimate her stage.
import ./cards { Card }
import ./sleep { Noise, Percent, loudest }

pub type Turns = Int where 1 <= it <= 18

// `echo` is added to each card's noise, `murk` is the chance of missing a sign, and `bounty`
// multiplies each card's food.
pub table Night | title: Str  | turns: Turns | echo: Int | murk: Percent | bounty: Int {
  moon          | "Full moon" | 16           | 0         | 0             | 1
  rain          | "Warm rain" | 16           | -1        | 33            | 1
  fog           | "River fog" | 18           | 0         | 50            | 1
  midsummer     | "Midsummer" | 12           | 0         | 0             | 1
  comet         | "The comet" | 16           | 1         | 0             | 2
}

pub fn Night.number(self) -> Int { Int(self) + 1 }

pub fn Night.is_last(self) -> Bool { @number() == Night.all.size }

pub fn Night.food(self, card: Card) -> Int {
  claim result >= 1
  claim result == (if self == :comet { 2 * card.food } else { card.food })

  card.food * @bounty
}

pub fn Night.noise(self, card: Card) -> Noise {
  claim result >= 1

  // This is what the forecasts promise.
  claim result == match self {
    :rain if card.noise > 1 => card.noise - 1
    :comet if card.noise < 4 => card.noise + 1
    else => card.noise
  }

  (card.noise + @echo).clamp(1, loudest)
}

test "rain hushes a card and the comet's stillness sharpens it, within 1 to 4" {
  expect [Card.beetle, Card.rib, Card.haunch].map(card => Night.rain.noise(card)) == [1, 1, 3]
  expect [Card.beetle, Card.rib, Card.haunch].map(card => Night.comet.noise(card)) == [2, 3, 4]
}

expect Night.all.map(night => night.food(:haunch)) == [14, 14, 14, 14, 28]
