// What the chicks crave on each night: one card from the ferns, and one from the carcass.
import random
import ./cards { Card, Pile }
import ./editions { Edition }
import ./nights { Night }

pub const craving_bonus = 12

// A pile is shuffled once for the season, and each night takes the next card, so none comes twice.
// The turns' dice use the seed's streams from 100 up, and these are below them.
fn craving_order(seed: Int, pile: Pile) -> List<Card> {
  claim result.size == 6 and every card in result { card.pile == pile }
  claim every later in 0..result.size {
    every earlier in 0..later { result[earlier] != result[later] }
  }

  var cards = Card.all.filter(card => card.pile == pile)
  var dice = random.stream(seed, Int(pile))
  dice.shuffle(edit cards)
  cards
}

pub fn cravings_for(edition: Edition, seed: Int, night: Night) -> List<Card> {
  claim result.map(card => card.pile) == (if edition == :first { [] } else { [:ferns, :carcass] })

  if not edition.has_cravings { return [] }
  [craving_order(seed, :ferns)[Int(night)], craving_order(seed, :carcass)[Int(night)]]
}

pub proof fn no_craving_repeats(edition: Edition, seed: Int, first: Night, second: Night) {
  require first != second
  claim every card in cravings_for(edition, seed, first) {
    not cravings_for(edition, seed, second).has(card)
  }
}

test "on each night, every card of the two piles is craved as often as the next" {
  night = Night.all[each(0..5)]
  var counts = [0; 18]
  for seed in 0..30_000 {
    for card in cravings_for(:second, seed, night) { counts[Int(card)] += 1 }
  }

  // The margin is about five standard deviations.
  for card in Card.all {
    count = counts[Int(card)]
    expect if card.pile == :jaws { count == 0 } else { (count - 5000).abs() < 325 }
  }
}

test "a season has ten different cravings, or none if it's from before there were any" (seed: Int) {
  for (edition, count) in [(Edition.first, 0), (Edition.second, 10), (Edition.third, 10)] {
    expect Set.of(Night.all.flat_map(night => cravings_for(edition, seed, night))).size == count
  }
}
