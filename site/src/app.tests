// A raid, as it's played on the page.
import test_tabs { css, open_tab }
import ./helpers {
  each_edition, get_home, lucky_seed, open_save, open_season, press_all, set_off_with_tricks, steal,
  text_of, tricks_seed, unlucky_seed, usual_save,
}

with test_tabs

test "the example in README.md plays as it says" {
  tab = open_save(usual_save)
  tab.press("1")
  expect text_of(tab, ".share.nearly_awake b") == "17%"
  expect text_of(tab, ".find.craved :is(.food, .name)") == "14 | Snail"
  tab.press("2")
  expect text_of(tab, ".totals, .find.craved .name") == "29 food · 5 weight | Snail | Tough hide"
  press_all(tab, "h h")
  expect tab.is_visible("Safe home") and text_of(tab, ".larder") == "29 of 250 food"
  expect tab.has_text(css(".earnings"), "You earned a lullaby and a snatch.")
}

test "drawn cards add up in the haul, and leave their pile" {
  tab = open_season(:first, lucky_seed)
  expect text_of(tab, ".figure b") == "1–4 | 1–2 | 3–7 | 1–3 | 6–14 | 2–4"
  steal(tab)
  expect text_of(tab, ".find .name") == "Drumstick | Liver | Tough hide"
  expect text_of(tab, ".find .food") == "10 | 8 | 3"
  expect text_of(tab, ".find .weight") == "weight 4 | weight 2 | weight 3"
  expect tab.count(css(".pile-jaws .taken")) == 2 and tab.count(css(".taken")) == 3
  expect text_of(tab, ".totals") == "21 food · 9 weight"
  expect text_of(tab, ".caption") == "You grab the tough hide. The tip of her tail twitches."
}

test "food counts only after the number of escape turns that's shown" {
  tab = open_season(:first, lucky_seed)
  steal(tab)
  tab.click("Keep still")
  for shown in ["3 turns", "2 turns to go", "1 turn to go"] {
    expect text_of(tab, ".steps") == shown
    expect text_of(tab, ".larder") == "0 of 200 food"
    tab.click("Creep home")
  }

  expect text_of(tab, ".larder") == "21 of 200 food"
}

test "a pile that's been picked clean says so, in place of its risk" {
  // She sleeps deeply with this seed.
  tab = open_season(each_edition(), 15)
  press_all(tab, "1 1 1 1 1")
  expect tab.count(css(".pile-ferns .risk")) == 1
  tab.press("1")
  expect text_of(tab, ".pile-ferns .footnote") == "Picked clean"
}

test "waking her loses the haul" {
  tab = open_season(:first, unlucky_seed)
  steal(tab)
  expect text_of(tab, ".caption") == "You grab the sinew. She wakes!"
  expect text_of(tab, ".larder") == "0 of 200 food" and not tab.is_visible("Creep home")
}

test "setting a card down shortens the escape, but only before it begins" {
  tab = open_season(:first, lucky_seed)
  drumstick = "Carry Drumstick: 10 food, 4 weight"
  steal(tab)
  tab.click(drumstick)
  expect text_of(tab, ".totals, .steps") == "11 food · 5 weight | 2 turns"
  tab.click(drumstick)
  expect text_of(tab, ".totals, .steps") == "21 food · 9 weight | 3 turns"
  tab.click("Creep home")
  expect tab.is_disabled(drumstick) and tab.is_disabled("Draw from the ferns")
}

test "as dawn nears, the page warns, and then asks for a lighter haul" {
  tab = open_season(:first, lucky_seed)
  steal(tab)
  expect text_of(tab, ".advice") == "10 turns to spare. Tap a card to set it down."
  for _ in 0..10 { tab.click("Keep still") }
  expect text_of(tab, ".advice") == "Leave now to get all of this home by dawn."
  for _ in 0..2 { tab.click("Keep still") }
  expect text_of(tab, ".advice") == "Too heavy to get home by dawn. Set something down."
  expect tab.is_disabled("Creep home") and tab.is_disabled("Keep still")
  tab.click("Carry Drumstick: 10 food, 4 weight")
  tab.click("Carry Tough hide: 3 food, 3 weight")
  tab.click("Creep home")
  expect text_of(tab, ".larder") == "8 of 200 food"
}

test "a raid plays out the same with the sound on" {
  tab = open_season(:first, lucky_seed)
  expect tab.attribute("Sound", "aria-pressed") == "false"
  tab.click("Sound")
  expect tab.attribute("Sound", "aria-pressed") == "true"
  steal(tab)
  get_home(tab)
  expect text_of(tab, ".larder") == "21 of 200 food"
}

test "clicking at random never breaks the page" {
  set_time_limit(120s)
  open_tab("/").run_random_steps(150)
}

test "under each edition, clicking at random on the way home never breaks the page" {
  set_time_limit(120s)
  edition = each_edition()
  tab = open_season(edition, tricks_seed, moves: set_off_with_tricks)
  expect text_of(tab, ".steps") == "2 turns to go"
  if each(false, true) { tab.press("l") }
  tab.run_random_steps(25)
}
