import test_tabs { css }
import ./helpers { lucky_seed, open_season, skip_night, steal, text_of, unlucky_seed }

with test_tabs

test "the picture shows the sign that the caption tells of" {
  tab = open_season(:first, lucky_seed)
  expect tab.is_visible("You slip into the clearing. Her little claws clutch at something.")
  expect tab.attribute(css(".tyrant"), "data-sign") == "claws"
  tab.click("Draw from her jaws")
  expect tab.is_visible("You grab the drumstick. Drool slides from her jaw.")
  expect tab.attribute(css(".tyrant"), "data-sign") == "drool"
}

test "she roars only once she's awake" {
  tab = open_season(:first, unlucky_seed)
  expect tab.count(css(".roaring")) == 0
  steal(tab)
  expect tab.count(css(".roaring")) == 1
}

test "the scavenger carries its haul an equal part of the way home on each step" {
  tab = open_season(:first, lucky_seed)
  steal(tab)
  expect tab.count(css(".carried")) == 3 and tab.count(css(".ring")) == 2

  // It sets off from the carcass, at 300.
  for x in [223, 146, 68] {
    tab.click("Creep home")
    expect (tab.attribute(css(".thief"), "style") else "").contains(" {x}px 398px")
  }
}

test "each night does what its forecast says" {
  tab = open_season(:first, lucky_seed)
  expected = [
    (".rain", "Night 2 of 5 · Warm rain | Dawn in 16 turns | 6–14 | 1–3"),
    (".fog", "Night 3 of 5 · River fog | Dawn in 18 turns | 6–14 | 2–4"),
    (".firefly", "Night 4 of 5 · Midsummer | Dawn in 12 turns | 6–14 | 2–4"),
    (".comet", "Night 5 of 5 · The comet | Dawn in 16 turns | 12–28 | 3–4"),
  ]
  for (weather, figures) in expected {
    expect tab.count(css(weather)) == 0
    skip_night(tab)
    expect tab.count(css(weather)) > 0
    expect text_of(tab, ".scene h2, .clock b, .pile-jaws b") == figures
  }
}

test "fog covers her on just the turns whose sign is missed" {
  tab = open_season(:first, lucky_seed)
  for _ in 0..2 { skip_night(tab) }
  var missed = 0
  for _ in 0..12 {
    tab.click("Keep still")
    is_missed = tab.has_text(css(".caption"), "You can't make her out.")
    expect (tab.count(css(".veil.drawn")) == 1) == is_missed
    expect (tab.attribute(css(".tyrant"), "data-sign") is none) == is_missed
    if is_missed { missed += 1 }
  }

  expect 0 < missed < 12
}

test "under the comet, a rib's 4 food comes home as 8, and its noise of 2 is heard as 3" {
  tab = open_season(:first, lucky_seed)
  for _ in 0..4 { skip_night(tab) }
  tab.click("Draw from the carcass")
  expect text_of(tab, ".find .food, .find .name") == "8 | Spare rib"
  expect tab.texts(css(".trail .past")).last() == "Noise 3, eye flicker"
  for _ in 0..4 { tab.click("Keep still") }
  tab.click("Creep home")
  expect text_of(tab, ".larder") == "8 of 200 food"
}
