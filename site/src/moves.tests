import test_tabs { BrowserTab, css }
import ./helpers { lucky_seed, open_season }

with test_tabs

// Counts the dots under each card that's left in the pile.
fn noises_shown(tab: BrowserTab, pile: Pile) -> List<Int> {
  cards = List.filled_by(6, i => ".pile-{pile.name} .contents > :nth-child({i + 1}):not(.taken)")
  cards.filter(card => tab.count(css(card)) > 0).map(card => tab.count(css("{card} .dots i")))
}

test "a pile shows the noise of each card that's left" {
  tab = open_season(lucky_seed)
  expect noises_shown(tab, :jaws) == [2, 3, 3, 3, 4, 4]
  tab.click("Draw from her jaws")
  expect noises_shown(tab, :jaws) == [2, 3, 3, 3, 4]
}
