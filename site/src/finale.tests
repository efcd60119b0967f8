import test_tabs { BrowserTab, css }
import ./helpers {
  a_step_from_250, get_home, lucky_seed, next_night, open_season, see_season, skip_to_finale, steal,
  text_of,
}

with test_tabs

// With `lucky_seed`, this brings home 21 food on the first night, and wakes her on the second.
fn play_short_season(tab: BrowserTab) {
  steal(tab)
  get_home(tab)
  next_night(tab)
  for pile in ["Draw from her jaws", "Draw from the carcass"] {
    while tab.is_visible(pile) and not tab.is_disabled(pile) { tab.click(pile) }
  }

  next_night(tab)
  skip_to_finale(tab)
}

test "the finale lists what each night brought home" {
  tab = open_season(:first, lucky_seed)
  play_short_season(tab)
  expect text_of(tab, ".finale h2, .score") == "A hungry season | You brought home 21 food."
  expect tab.texts(css(".finale td")).chunks(3).map(cells => cells.join(", ")) == [
    "Full moon, Safe home, 21",
    "Warm rain, Woke her, 0",
    "River fog, Safe home, 0",
    "Midsummer, Safe home, 0",
    "The comet, Safe home, 0",
  ]
}

test "playing again empties the nest, and the best season is remembered" {
  tab = open_season(:first, lucky_seed)
  play_short_season(tab)
  for _ in 0..2 {
    tab.click("Play again")
    expect text_of(tab, ".larder, .scene h2") == "0 of 250 food | Night 1 of 5 · Full moon"
    skip_to_finale(tab)
    expect text_of(tab, ".score") == "You brought home 0 food. Your best is 21."
  }
}

test "in the first edition, a chick is fed for every 40 food" {
  // She sleeps deeply with this seed.
  tab = open_season(:first, 15)
  for _ in 0..5 { tab.click("Draw from her jaws") }
  expect tab.attribute(css(".nest"), "aria-label") == "0 of 5 chicks fed"
  while tab.is_visible("Creep home") { tab.click("Creep home") }
  expect tab.attribute(css(".nest"), "aria-label") == "1 of 5 chicks fed"
  expect tab.count(css(".chick.fed")) == 1 and text_of(tab, ".larder") == "46 of 200 food"
  expect tab.attribute(css(".chick:nth-child(2) .filling"), "style") == "height: 15%;"
}

// With seed 393, these play a whole season of the second edition.
const moves_to_249 = """
  2 1 3 3 s 3 s 1 2 2 h h h h h h /
  3 2 3 2 3 3 3 h h h h h h h /
  2 2 3 3 3 3 2 s 2 h h h h h h h /
  3 3 2 s 1 2 h h h h /
  3 3 1 3 3 s s s s h h h h h h
  """

test "in the second edition, 249 food feeds four chicks, and 250 feeds five" {
  (seed, moves, food, fed, headline) = each(
    (393, moves_to_249, 249, 4, "Four chicks are well fed"),
    (216, "{a_step_from_250} h", 250, 5, "The whole nest is fed!"),
  )
  tab = open_season(:second, seed, moves: moves, earlier_best: 210)
  see_season(tab)
  expect text_of(tab, ".finale h2, .score")
    == "{headline} | You brought home {food} food. That beats your best of 210!"
  expect tab.count(css(".progress .fed")) == fed and tab.count(css(".finale .fed")) == fed

  // Tricks that are left over end with their season.
  tab.click("Play again")
  expect text_of(tab, ".held") == "0 held. | 0 held."
}

test "starting over in the middle of a season asks first" {
  tab = open_season(:first, lucky_seed)
  steal(tab)
  tab.click("New season")
  tab.click("Cancel")
  expect tab.count(css(".find")) == 3
  tab.click("New season")
  tab.click("Start over")
  expect tab.count(css(".find")) == 0
}
