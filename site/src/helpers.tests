import test_tabs { BrowserTab, css, open_blank_tab, wait }

// With `steal`, this seed gives the drumstick, the liver and the hide: 21 food and 9 weight. If
// the scavenger then keeps still once, she sleeps through the escape.
pub const lucky_seed = 3

// With `steal`, this one takes her from deep sleep to awake in three turns.
pub const unlucky_seed = 2

pub fn open_season(seed: Int) -> BrowserTab {
  tab = open_blank_tab()
  tab.store(:local, "season", "\{\"seed\": {seed}}")
  tab.visit("/")
  tab
}

pub fn steal(tab: BrowserTab) {
  for pile in ["her jaws", "her jaws", "the carcass"] { tab.click("Draw from {pile}") }
}

pub fn get_home(tab: BrowserTab) {
  tab.click("Keep still")
  for _ in 0..3 { tab.click("Creep home") }
}

pub fn next_night(tab: BrowserTab) {
  wait(1s)
  tab.click("Next night")
}

pub fn skip_night(tab: BrowserTab) {
  tab.click("Creep home")
  next_night(tab)
}

pub fn text_of(tab: BrowserTab, selector: Str) -> Text { tab.texts(css(selector)).join(" | ") }
