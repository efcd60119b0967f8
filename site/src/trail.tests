import test_tabs { css }
import ./helpers { lucky_seed, open_season, steal, text_of }

with test_tabs

test "the trail lists each clue, and marks the turns that the haul needs" {
  tab = open_season(:first, lucky_seed)
  expect text_of(tab, ".clock > *") == "Dawn in 16 turns | 1 needed to get home"
  steal(tab)
  expect tab.texts(css(".trail .past"))
    == ["Noise 2, claw flex", "Noise 4, drool", "Noise 3, eye flicker", "Noise 2, tail twitch"]
  expect tab.count(css(".trail .dots i")) == 11
  expect (tab.count(css(".spare")), tab.count(css(".needed"))) == (10, 3)
  expect text_of(tab, ".clock > *") == "Dawn in 13 turns | 3 needed to get home"
  tab.click("Creep home")
  expect (tab.count(css(".spare")), tab.count(css(".needed"))) == (10, 2)
  expect text_of(tab, ".clock > *") == "Dawn in 12 turns | 2 needed to get home"
}

test "the field guide points to the latest sign" {
  tab = open_season(:first, lucky_seed)
  expect text_of(tab, ".guide .latest") == "Claw flex"
  steal(tab)
  expect text_of(tab, ".guide .latest") == "Tail twitch"
  expect text_of(tab, ".guide tr:has(.latest) .often") == "10% | 35% | 12%"
}
