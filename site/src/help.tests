import test_tabs { css }
import ./helpers { lucky_seed, open_season, text_of }

with test_tabs

test "the help gives the odds for each noise, and no key plays a move behind it" {
  tab = open_season(lucky_seed)
  tab.click("How to play")
  expect tab.texts(css(".help td")).chunks(4).map(cells => cells.join(", ")) == [
    "0, ↑5%, ↑5% ↓40%, ↓65%",
    "1, ↑15%, ↑15% ↓20%, ↑25% ↓20%",
    "2, ↑25%, ↑25% ↓10%, ↑50% ↓10%",
    "3, ↑40%, ↑40% ↓5%, ↑70% ↓5%",
    "4, ↑60%, ↑60%, ↑90%",
  ]
  tab.press("3")
  tab.click("Close")
  expect text_of(tab, ".clock b") == "Dawn in 16 turns"
}

test "the help says what a risk is the chance of" {
  tab = open_season(lucky_seed)
  tab.press_in("How to play", "enter")
  expect tab.has_text(css(".help"), "The chance that this turn wakes her")
}
