import test_tabs { css, wait }
import ./helpers { lucky_seed, open_season, press_all, text_of }

with test_tabs

test "a raid can be played with the keys alone, and they obey the rules" {
  tab = open_season(:first, lucky_seed)
  press_all(tab, "3 3 2 s h 1 h h h 3")
  expect text_of(tab, ".larder") == "21 of 200 food" and tab.count(css(".truth")) == 8
  wait(1s)
  tab.press("enter")
  tab.press("1")
  expect tab.count(css(".pile-ferns .taken")) == 1 and tab.count(css(".share")) == 3
  tab.press("m")
  expect tab.count(css(".share")) == 0
}

test "the keys still work once the focused button is disabled" {
  tab = open_season(:first, lucky_seed)
  for _ in 0..15 { tab.click("Keep still") }
  tab.press("h")
  expect tab.count(css(".truth")) == 17
}

test "a key that's held down draws only one card" {
  tab = open_season(:first, lucky_seed)
  tab.key_down("1")
  tab.key_repeat("1")
  tab.key_up("1")
  expect tab.count(css(".find")) == 1
}
