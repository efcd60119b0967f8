import test_tabs { BoundingBox, BrowserTab, css }
import ./helpers { holds, layout_widths, open_season, text_of }

with test_tabs

// With seed 4, these moves draw this many cards in the River fog, which has time for 17.
fn draws_in_fog(cards: Int) -> Text {
  "h / h / " + "3 3 3 3 3 2 2 2 2 2 2 1 1 1 1 1 1".words().list()[..cards].join(" ")
}

// How many of the dots lie wholly inside each turn.
fn dots_inside(tab: BrowserTab, turn: Str) -> List<Int> {
  dots = tab.bounding_boxes(css("{turn} .dots i"))
  tab.bounding_boxes(css(turn)).map(frame => dots.count(dot => holds(frame, dot)))
}

fn expect_whole_cards(tab: BrowserTab) {
  cards = tab.bounding_boxes(css(".find"))
  for figure in [".find .food", ".find .weight"] {
    boxes = tab.bounding_boxes(css(figure))
    expect boxes.size == cards.size and not tab.overflows_horizontally(css(figure))
    for i, card in cards { expect holds(card, boxes[i]) }
  }
}

test "in the River fog, each of 17 cards is whole, and each turn has its own dots" {
  set_time_limit(120s)
  tab = open_season(:third, 4, moves: draws_in_fog(17))
  tab.set_reduced_motion(true)
  expect tab.count(css(".find")) == 17 and text_of(tab, ".totals") == "112 food · 36 weight"
  expect text_of(tab, ".find:nth-child(3) :is(.food, .weight)") == "14 | weight 5"
  (width, height) = each((961, 800), (320, 568), (561, 800))
  tab.resize(width, height)
  expect dots_inside(tab, ".past")[..7] == [2, 3, 3, 4, 2, 4, 3]
  expect_whole_cards(tab)
}

// Each group is inside its frame, and its dots are big enough and far enough apart to count.
fn expect_countable(tab: BrowserTab, frame: Str, noises: [Int]) {
  expect dots_inside(tab, frame) == noises
  dots = tab.bounding_boxes(css("{frame} .dots i"))
  for i, dot in dots {
    expect dot.width >= 3.0 and dot.height >= 3.0
    around = BoundingBox {
      x: dot.x - 0.5,
      y: dot.y - 0.5,
      width: dot.width + 1.0,
      height: dot.height + 1.0,
    }

    expect not dots[..i].any(other => other.overlaps(around))
  }
}

// Goes by the words that a screen reader gets.
fn noises_told(tab: BrowserTab) -> List<Int> {
  tab.texts(css(".clue .sr-only")).map(text => text.cut(',').0.cut_last(' ').1?.to_int() else 0)
}

test "at any width, a haul of any size is whole, and a laptop needs no scrolling" {
  set_time_limit(120s)
  cards = each(8, 9, 10, 14, 17)
  tab = open_season(:third, 4, moves: draws_in_fog(cards))
  tab.set_reduced_motion(true)
  expect tab.count(css(".find")) == cards
  for width in layout_widths {
    height = if width < 1560 { 660 } else { 930 }
    tab.resize(width, height)
    expect_whole_cards(tab)
    expect width < 961 or tab.bounding_box(css(".game")).height <= F64(height)
  }
}

test "at any width, every noise can be counted in the row of turns, the piles and the chart" {
  set_time_limit(120s)
  (moves, turn, turns) = each(
    (draws_in_fog(17), ".past", 18),
    ("h / h / h / h / 3", ".past", 2),
    ("h / h / 3 3 3 3 s s s s s s s s s s h h h h", ".turn", 19),
  )
  tab = open_season(:third, 4, moves: moves)
  tab.set_reduced_motion(true)
  noises = noises_told(tab)
  expect noises.size == turns and noises.has(4)
  for width in layout_widths {
    tab.resize(width, 930)
    expect_countable(tab, turn, noises)
    if turn == ".past" {
      under_cards = if turns == 2 { [3, 4, 4, 4, 4, 4] } else { [2, 3, 3, 3, 4, 4] }
      expect_countable(tab, ".pile-jaws .contents > *", under_cards)
    } else {
      truths = tab.bounding_boxes(css(".truth"))
      for i, frame in tab.bounding_boxes(css(turn)) {
        expect holds(frame, truths[i]) and truths[i].width >= 4.0
      }
    }
  }
}
