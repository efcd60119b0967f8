// What a turn can be spent on, and what each of those counts as.
import ./cards { Card }
import ./tricks { Trick }

// `hummed` is a lullaby and a step in one.
pub type Deed = arrived | drew(Card) | kept_still | stepped | sang | hummed | snatched(Card)

pub fn Deed.is_step(self) -> Bool { self is :stepped | :hummed }

pub fn Deed.card_taken(self) -> Card? {
  if self is :drew(card) | :snatched(card) { card } else { none }
}

pub fn Deed.trick_used(self) -> Trick? {
  match self {
    :sang | :hummed => :lullaby
    :snatched(_) => :snatch
    else => none
  }
}
