// The tricks that a scavenger earns by bringing a craving home.
import ./cards { Pile }

// `pile` is the one whose craving earns the trick.
pub table Trick | label: Str | plural: Str | pile: Pile {
  lullaby       | "Lullaby"  | "lullabies" | :ferns
  snatch        | "Snatch"   | "snatches"  | :carcass
}

pub data Tricks { lullabies: Size = 0, snatches: Size = 0 }

pub fn Tricks.count(self, trick: Trick) -> Size {
  match trick {
    :lullaby => @lullabies
    :snatch => @snatches
  }
}
