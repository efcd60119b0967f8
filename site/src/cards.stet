// The cards, and what it takes to carry them home.
import ./sleep { Noise }

pub type Food = Int where 1 <= it <= 14
pub type Weight = Int where 1 <= it <= 5

// The nearer a pile is to her jaws, the richer and louder its cards are.
pub table Pile | label: Str {
  ferns        | "The ferns"
  carcass      | "The carcass"
  jaws         | "Her jaws"
}

pub table Card | label: Str     | pile: Pile | food: Food | weight: Weight | noise: Noise {
  beetle       | "Beetle"       | :ferns     | 1          | 1              | 1
  grub         | "Fat grub"     | :ferns     | 2          | 1              | 1
  figs         | "Wild figs"    | :ferns     | 2          | 1              | 1
  snail        | "Snail"        | :ferns     | 2          | 2              | 1
  lizard       | "Lizard"       | :ferns     | 3          | 1              | 2
  egg          | "Turtle egg"   | :ferns     | 4          | 2              | 2
  sinew        | "Sinew"        | :carcass   | 3          | 1              | 1
  hide         | "Tough hide"   | :carcass   | 3          | 3              | 2
  rib          | "Spare rib"    | :carcass   | 4          | 2              | 2
  steak        | "Flank steak"  | :carcass   | 5          | 2              | 2
  knuckle      | "Knuckle"      | :carcass   | 5          | 3              | 3
  marrow       | "Marrow bone"  | :carcass   | 7          | 2              | 3
  morsel       | "Stuck morsel" | :jaws      | 6          | 1              | 2
  fish         | "Whole fish"   | :jaws      | 7          | 3              | 3
  liver        | "Liver"        | :jaws      | 8          | 2              | 3
  heart        | "Heart"        | :jaws      | 9          | 3              | 3
  drumstick    | "Drumstick"    | :jaws      | 10         | 4              | 4
  haunch       | "Great haunch" | :jaws      | 14         | 5              | 4
}

pub const weight_per_turn = 3

// Even an empty-handed scavenger needs a turn to get home.
pub fn escape_turns(weight: Int) -> Int {
  claim result >= 1 and weight <= result * 3
  claim result == 1 or weight > (result - 1) * 3

  max(1, weight.ceil_div(weight_per_turn))
}

pub proof fn heavier_is_never_quicker(light: Int, heavy: Int) {
  require light <= heavy
  claim escape_turns(light) <= escape_turns(heavy)
}

expect [0, 1, 3, 4, 6, 7, 18].map(escape_turns) == [1, 1, 1, 2, 2, 3, 6]

test "each pile has six cards" (pile: Pile) {
  expect Card.all.count(card => card.pile == pile) == 6
}

// A saved season is replayed from its moves, so retuning a card would change one that's under way.
test "each pile's food, weight and noise are as they were" {
  (pile, totals) =
    each((Pile.ferns, (14, 8, 8)), (Pile.carcass, (27, 13, 13)), (Pile.jaws, (54, 18, 19)))
  all = Card.all.filter(card => card.pile == pile)
  expect (all.sum(card => card.food), all.sum(card => card.weight), all.sum(card => card.noise))
    == totals
}
