import test_tabs { BrowserTab, css, wait }
import ./editions { latest_edition }
import ./helpers { earn_both, open_save, open_season, press_all, text_of, tricks_seed, usual_save }

with test_tabs

// With seed 224, these moves earn a snatch on the first night, and then draw the sinew and the figs
// at Midsummer. That leaves her 20.2% nearly awake, by the clues.
const to_midsummer = "2 h / h / h / 2 1"

fn offer(tab: BrowserTab, card: Str) -> Text {
  text_of(tab, ".offer-{card} :is(.food, .name, .weight, .noise, .risk)")
}

test "choosing shows each card that's left, with its own risk, and backing out changes nothing" {
  tab = open_season(latest_edition, 224, moves: to_midsummer)
  expect text_of(tab, ".share.nearly_awake b") == "20%"
  before = (tab.screen(), tab.stored(:local, "season"))
  tab.click("Snatch")
  expect tab.count(css(".offer")) == 16 and tab.count(css(".offer-sinew, .offer-figs")) == 0
  expect offer(tab, "beetle") == "1 | Beetle | weight 1 | noise 1 | 5% risk"
  expect offer(tab, "liver") == "8 | Liver | weight 2 | noise 3 | 14% risk"
  expect offer(tab, "haunch") == "14 | Great haunch | weight 5 | noise 4 | 18% risk"
  expect text_of(tab, ".offer:has(.craving-star) :is(.food, .name)")
    == "15 | Lizard | 16 | Spare rib"

  // No key plays a move behind it, and Enter starts on Cancel.
  press_all(tab, "1 s h g")
  tab.press(each("escape", "enter"))
  expect (tab.screen(), tab.stored(:local, "season")) == before
}

test "taking the liver spends the snatch and a turn, and moves it to the haul" {
  tab = open_season(latest_edition, 224, moves: to_midsummer)
  tab.press("g")
  wait(1s)
  tab.click("Snatch Liver: 8 food, 2 weight")
  for _ in 0..2 {
    expect text_of(tab, ".clock b, .held") == "Dawn in 9 turns | 0 held. | 0 held."
    expect text_of(tab, ".find .name") == "Sinew | Wild figs | Liver"
    expect tab.count(css(".pile-jaws .taken")) == 1
    expect tab.texts(css(".past"))[3].starts_with("Noise 3")
    expect tab.has_text(css(".caption"), "You snatch the liver.")
    tab.press("g")
    expect tab.count(css(".chooser")) == 0
    tab.reload()
  }
}

test "the choice goes by tonight's noises, and has no risks with the meter off" {
  tab = open_season(latest_edition, tricks_seed, moves: earn_both)
  press_all(tab, "m g")
  expect offer(tab, "liver") == "8 | Liver | weight 2 | noise 2"
  expect tab.count(css(".risk")) == 0
}

test "a craved card has the same face in the choice and the haul, and earns nothing if it's left" {
  tab = open_save(usual_save)
  press_all(tab, "{earn_both} g")
  expect offer(tab, "marrow") == "19 | Marrow bone | weight 2 | noise 2 | 0% risk"
  expect tab.count(css(".offer-marrow .craving-star")) == 1
  wait(1s)
  tab.click("Snatch Marrow bone, craved: 19 food, 2 weight")
  expect text_of(tab, ".find:has(.craving-star) :is(.food, .weight)") == "19 | weight 2"
  tab.click("Carry Marrow bone, craved: 19 food, 2 weight")
  expect text_of(tab, ".totals") == "0 food · 0 weight"
  tab.press("h")
  expect text_of(tab, ".larder, .earnings")
    == "29 of 250 food | You earned no tricks. You hold 1 lullaby and 0 snatches."
}

test "tricks last until the comet, whose food and noise the choice goes by" {
  tab = open_save(usual_save)
  press_all(tab, "{earn_both} h / h / h /")
  expect text_of(tab, ".share b, .held") == "86% | 14% | 0% | 1 held. | 1 held."
  tab.press("g")
  expect text_of(tab, ".offer:has(.craving-star) :is(.food, .name, .noise)")
    == "16 | Fat grub | noise 2 | 18 | Sinew | noise 2"
  expect text_of(tab, ".offer-haunch :is(.food, .noise)") == "28 | noise 4"
}

test "a card can be snatched with the keys alone, and they work afterward" {
  tab = open_season(latest_edition, tricks_seed, moves: earn_both)
  if each(false, true) { tab.press("g") } else { tab.press_in("Snatch", "enter") }
  press_all(tab, "tab tab enter s")
  expect text_of(tab, ".clock b, .find .name") == "Dawn in 14 turns | Fat grub"
}

test "on a phone, the last card can be reached and tapped" {
  tab = open_season(latest_edition, tricks_seed, moves: earn_both, by_touch: true)
  tab.resize(320, 640)
  tab.tap("Snatch")
  frame = tab.bounding_box(css(".chooser"))
  expect frame.x >= 0.0 and frame.x + frame.width <= 320.0 and frame.y + frame.height <= 640.0
  expect not tab.overflows_horizontally(css(".chooser"))
  wait(1s)
  tab.tap("Snatch Great haunch: 14 food, 5 weight")
  tab.tap("Lullaby")
  expect text_of(tab, ".held, .find .name") == "0 held. | 0 held. | Great haunch"
}

test "a double click on Snatch doesn't take the card that appears under the pointer" {
  tab = open_season(latest_edition, tricks_seed, moves: earn_both)
  tab.resize(390, 800)
  tab.point_at("Snatch", 100.0, 10.0)
  for (pause, found) in [(0ms, 0), (150ms, 0), (1s, 1)] {
    wait(pause)
    tab.pointer_down()
    tab.pointer_up()
    expect tab.count(css(".find")) == found
  }
}

test "clicking at random with tricks in hand never breaks the page" {
  set_time_limit(120s)
  tab = open_season(latest_edition, tricks_seed, moves: earn_both)
  tab.press("g")
  tab.run_random_steps(40)
}
