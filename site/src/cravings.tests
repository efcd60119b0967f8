import test_tabs { css }
import ./editions { latest_edition }
import ./helpers { egg_seed, next_night, open_season, press_all, skip_night, text_of }

test "tonight's cravings are named, and marked in their piles and then in the haul" with test_tabs {
  tab = open_season(latest_edition, egg_seed)
  expect text_of(tab, ".scene .cravings") == "The chicks crave the turtle egg and the flank steak."
  expect tab.count(css(".pile .craving-star")) == 2
  expect tab.count(css(".pile-ferns .craved:nth-child(6), .pile-carcass .craved:nth-child(4)")) == 2
  expect tab.has_text(css("#about-ferns"), "Craved: the turtle egg.")
  expect text_of(tab, ".figure b") == "1–16 | 1–2 | 3–17 | 1–3 | 6–14 | 2–4"
  press_all(tab, "1 3")
  expect text_of(tab, ".find:has(.craving-star) .name") == "Turtle egg"
    and tab.count(css(".pile .craving-star")) == 1
  expect text_of(tab, ".find .food") == "16 | 8" and text_of(tab, ".pile-ferns b") == "1–3 | 1–2"
}

test "a craving's extra food and its trick count only if it's carried all the way home"
    with test_tabs {
  tab = open_season(latest_edition, egg_seed)
  press_all(tab, "1 3")
  expect text_of(tab, ".totals, .steps") == "24 food · 4 weight | 2 turns"
  is_set_down = each(false, true)
  if is_set_down {
    tab.click("Carry Turtle egg, craved: 16 food, 2 weight")
    expect text_of(tab, ".totals, .steps") == "8 food · 2 weight | 1 turn"
  } else {
    tab.click("Creep home")
  }

  expect text_of(tab, ".larder") == "0 of 250 food"
  tab.click("Creep home")
  food = if is_set_down { 8 } else { 24 }
  expect text_of(tab, ".larder, .gain") == "{food} of 250 food | +{food} food"
  expect text_of(tab, ".earnings")
    == if is_set_down {
      "You earned no tricks. You hold 0 lullabies and 0 snatches."
    } else {
      "You earned a lullaby. You hold 1 lullaby and 0 snatches."
    }
}

test "the comet doesn't double a craving's extra" with test_tabs {
  tab = open_season(latest_edition, 364)
  for _ in 0..4 { skip_night(tab) }
  expect tab.count(css(".pile-carcass .craved .dots i")) == 4
  for _ in 0..2 { tab.click("Draw from the carcass") }
  expect text_of(tab, ".find > :not(svg)")
    == "26 | Marrow bone | weight 2 | 10 | Flank steak | weight 2"
  expect tab.texts(css(".past"))[1].starts_with("Noise 4")
  tab.click("Carry Flank steak: 10 food, 2 weight")
  tab.click("Creep home")
  expect text_of(tab, ".larder, .earnings") == "26 of 250 food | The last night earns no tricks."
  expect tab.count(css(".verdict .cravings")) == 0
}

test "each raid's end names the cravings that the next night has" with test_tabs {
  tab = open_season(latest_edition, egg_seed)
  for names in [
    "the fat grub and the knuckle",
    "the beetle and the marrow bone",
    "the lizard and the spare rib",
    "the wild figs and the tough hide",
  ] {
    tab.click("Creep home")
    expect text_of(tab, ".verdict .cravings") == "The chicks will crave {names}."
    next_night(tab)
    expect text_of(tab, ".scene .cravings") == "The chicks crave {names}."
  }
}

test "the first edition has no cravings" with test_tabs {
  tab = open_season(:first, egg_seed)
  press_all(tab, "1 3")
  expect text_of(tab, ".totals") == "12 food · 4 weight"
  for _ in 0..3 {
    expect tab.count(css(".cravings, .craved, .craving-star, .earnings")) == 0
    tab.press("h")
  }
}
