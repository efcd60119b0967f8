// A player that the tests of seasons and of editions share. The editions' sums depend on its moves.
import random
import ./cards { Card, Pile }
import ./estimate
import ./raid { Move, Raid }

// Digs for the cravings, and tries a trick at random, whether or not it's held.
pub fn tricky_move(tonight: Raid, edit dice: random.Rng) -> Move {
  if dice.below(12) == 0 { return :lullaby }
  if dice.below(12) == 0 { return :snatch(Card.all[dice.below(18)]) }
  if tonight.spare_turns() < 0 { return :set_down(Card.all[dice.below(18)]) }
  guess = estimate.from_clues(tonight.clues())
  if guess.chance(:nearly_awake) > 0.4 and tonight.spare_turns() > 0 { return :keep_still }
  if tonight.is_leaving() or tonight.spare_turns() <= 3 { return :step }
  :draw(Pile.all[dice.below(3)])
}
