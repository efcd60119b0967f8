// The editions of the rules. A season is replayed from its choices, so it keeps the edition that it
// began with. To change a rule, add an edition, and leave the earlier ones playing as they did.
import json { Json }

pub const chicks = 5

pub table Edition | food_per_chick: Int | has_cravings: Bool | has_hummed_steps: Bool {
  first           | 40                  | false              | false
  second          | 50                  | true               | false
  third           | 50                  | true               | true
}

pub Edition is Json

pub const latest_edition = Edition.third

pub fn Edition.food_goal(self) -> Int { chicks * @food_per_chick }

pub fn Edition.chicks_fed(self, food: Int) -> Int { min(chicks, food / @food_per_chick) }

expect Edition.all.map(edition => edition.food_goal()) == [200, 250, 250]
expect [0, 39, 40, 199, 200, 900].map(food => Edition.first.chicks_fed(food)) == [0, 0, 1, 4, 5, 5]
expect [0, 49, 50, 249, 250, 900].map(food => Edition.second.chicks_fed(food)) == [0, 0, 1, 4, 5, 5]
