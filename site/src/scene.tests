import test_tabs { css }
import ./helpers { lucky_seed, open_season, steal, unlucky_seed }

with test_tabs

test "the picture shows the sign that the caption tells of" {
  tab = open_season(lucky_seed)
  expect tab.is_visible("You slip into the clearing. Her little claws clutch at something.")
  expect tab.attribute(css(".tyrant"), "data-sign") == "claws"
  tab.click("Draw from her jaws")
  expect tab.is_visible("You grab the drumstick. Drool slides from her jaw.")
  expect tab.attribute(css(".tyrant"), "data-sign") == "drool"
}

test "she roars only once she's awake" {
  tab = open_season(unlucky_seed)
  expect tab.count(css(".roaring")) == 0
  steal(tab)
  expect tab.count(css(".roaring")) == 1
}

test "the scavenger carries its haul an equal part of the way home on each step" {
  tab = open_season(lucky_seed)
  steal(tab)
  expect tab.count(css(".carried")) == 3 and tab.count(css(".ring")) == 2

  // It sets off from the carcass, at 300.
  for x in [223, 146, 68] {
    tab.click("Creep home")
    expect (tab.attribute(css(".thief"), "style") else "").contains(" {x}px 388px")
  }
}
