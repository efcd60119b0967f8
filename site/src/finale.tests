import test_tabs { BrowserTab, css }
import ./helpers {
  get_home, lucky_seed, next_night, open_season, save_text, skip_to_finale, steal, text_of,
}

with test_tabs

// With `lucky_seed`, this brings home 21 food on the first night, and wakes her on the second.
fn play_short_season(tab: BrowserTab) {
  steal(tab)
  get_home(tab)
  next_night(tab)
  for pile in ["Draw from her jaws", "Draw from the carcass"] {
    while tab.is_visible(pile) and not tab.is_disabled(pile) { tab.click(pile) }
  }

  next_night(tab)
  skip_to_finale(tab)
}

test "the finale lists what each night brought home" {
  tab = open_season(:first, lucky_seed)
  play_short_season(tab)
  expect text_of(tab, ".finale h2, .score") == "A hungry season | You brought home 21 food."
  expect tab.texts(css(".finale td")).chunks(3).map(cells => cells.join(", ")) == [
    "Full moon, Safe home, 21",
    "Warm rain, Woke her, 0",
    "River fog, Safe home, 0",
    "Midsummer, Safe home, 0",
    "The comet, Safe home, 0",
  ]
}

test "playing again empties the nest, and the best season is remembered" {
  tab = open_season(:first, lucky_seed)
  play_short_season(tab)
  for _ in 0..2 {
    tab.click("Play again")
    expect text_of(tab, ".larder, .scene h2") == "0 of 250 food | Night 1 of 5 · Full moon"
    skip_to_finale(tab)
    expect text_of(tab, ".score") == "You brought home 0 food. Your best is 21."
  }
}

test "a chick is fed for every 40 food" {
  // She sleeps deeply with this seed.
  tab = open_season(:first, 15)
  for _ in 0..5 { tab.click("Draw from her jaws") }
  expect tab.attribute(css(".nest"), "aria-label") == "0 of 5 chicks fed"
  while tab.is_visible("Creep home") { tab.click("Creep home") }
  expect tab.attribute(css(".nest"), "aria-label") == "1 of 5 chicks fed"
  expect tab.count(css(".chick.fed")) == 1 and text_of(tab, ".larder") == "46 of 200 food"
  expect tab.attribute(css(".chick:nth-child(2) .filling"), "style") == "height: 15%;"
}

test "starting over in the middle of a season asks first" {
  tab = open_season(:first, lucky_seed)
  steal(tab)
  tab.click("New season")
  tab.click("Cancel")
  expect tab.count(css(".find")) == 3
  tab.click("New season")
  tab.click("Start over")
  expect tab.count(css(".find")) == 0
}

test "an abandoned season sets no record" {
  tab = open_season(:first, lucky_seed)
  steal(tab)
  get_home(tab)
  tab.click("New season")
  tab.click("Start over")
  skip_to_finale(tab)
  expect text_of(tab, ".score") == "You brought home 0 food."
}

test "a record has to be beaten, and not just matched" {
  (best, comment) = each((20, "That beats your best of 20!"), (21, "Your best is 21."))
  tab = open_season(:first, lucky_seed)
  tab.store(:local, "season", save_text(:first, lucky_seed, earlier_best: best))
  steal(tab)
  get_home(tab)
  next_night(tab)
  skip_to_finale(tab)
  expect text_of(tab, ".score") == "You brought home 21 food. {comment}"
}
