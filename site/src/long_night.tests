import test_tabs { BoundingBox, BrowserTab, css }
import ./helpers { open_save, played_save, text_of }

with test_tabs

// With seed 4, these keys draw a card on all but the last turn of the River fog.
const longest_raid = "h h 33333222222111111"

fn open_raid(seed: Int, keys: Str) -> BrowserTab {
  tab = open_save(played_save("\"edition\":\"third\",\"seed\":{seed}", keys))
  tab.set_reduced_motion(true)
  tab
}

fn holds(frame: BoundingBox, part: BoundingBox) -> Bool {
  frame.x <= part.x
    and part.x + part.width <= frame.x + frame.width
    and frame.y <= part.y
    and part.y + part.height <= frame.y + frame.height
}

// How many of the dots lie wholly inside each turn.
fn dots_inside(tab: BrowserTab, turn: Str) -> List<Int> {
  dots = tab.bounding_boxes(css("{turn} .dots i"))
  tab.bounding_boxes(css(turn)).map(frame => dots.count(dot => holds(frame, dot)))
}

fn expect_whole_cards(tab: BrowserTab) {
  cards = tab.bounding_boxes(css(".find"))
  for figure in [".find .food", ".find .weight"] {
    boxes = tab.bounding_boxes(css(figure))
    expect boxes.size == cards.size and not tab.overflows_horizontally(css(figure))
    for i, card in cards { expect holds(card, boxes[i]) }
  }
}

test "in the River fog, each of 17 cards is whole, and each turn has its own dots" {
  set_time_limit(120s)
  tab = open_raid(4, longest_raid)
  expect tab.count(css(".find")) == 17 and text_of(tab, ".totals") == "112 food · 36 weight"
  expect text_of(tab, ".find:nth-child(3) :is(.food, .weight)") == "14 | weight 5"
  (width, height) = each((961, 800), (320, 568), (561, 800))
  tab.resize(width, height)
  expect dots_inside(tab, ".past")[..7] == [2, 3, 3, 4, 2, 4, 3]
  expect_whole_cards(tab)
}
