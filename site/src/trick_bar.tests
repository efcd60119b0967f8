import test_tabs { css }
import ./helpers {
  earn_both, next_night, open_season, open_with_cravings, press_all, text_of, tricks_seed,
}
import ./season { Choice }

with test_tabs

test "a lullaby is spent, and the meter, the row of turns and the chart all reckon with it" {
  tab = open_with_cravings(tricks_seed, choices: earn_both)
  press_all(tab, "3 3")
  expect text_of(tab, ".share b") == "5% | 22% | 73%"
  expect text_of(tab, "#about-lullaby > *") == "1 held. | She sinks a stage"

  // The first two shares become deep sleep and the third dreaming. A snore weighs those 5 to 1.
  tab.click("Lullaby")
  expect text_of(tab, ".share b") == "65% | 35% | 0%"
  expect text_of(tab, ".pile .risk") == "0% risk | 0% risk | 0% risk"
  expect text_of(tab, ".caption") == "You hum a lullaby. A long snore shakes the ferns."
  expect text_of(tab, ".past:has(.tune)") == "Lullaby, snore"
  expect text_of(tab, "#about-lullaby > *") == "0 held. | None held" and tab.is_disabled("Lullaby")
  tab.press("l")
  expect text_of(tab, ".clock b, .steps") == "Dawn in 13 turns | 3 turns"

  press_all(tab, "h h h")
  expect tab.count(css(".turn:nth-child(4) .truth.nearly_awake")) == 1
  expect tab.name_of(css(".turn:has(.tune)"))
    == "You hum a lullaby. Lullaby, snore. Estimate: 65% deep sleep, 35% dreaming. Truth: dreaming."
}

test "a lullaby that's sung is gone, and cravings that are lost earn nothing" {
  earn_lullaby: List<Choice> = [:play(:draw(:ferns)), :play(:step), :next_night]
  tab = open_with_cravings(45599, choices: earn_lullaby + earn_lullaby)
  nest = text_of(tab, ".larder")
  expect text_of(tab, ".trick-lullaby .held") == "2 held."
  press_all(tab, "1 l 2 h")
  expect tab.count(css(".find.craved")) == 2 and text_of(tab, ".steps") == "1 turn to go"
  tab.press("h")
  expect text_of(tab, ".loss, .earnings")
    == "31 food lost | You earned no tricks. You hold 1 lullaby and 0 snatches."
  next_night(tab)
  for _ in 0..2 {
    expect text_of(tab, ".larder") == nest and text_of(tab, ".held") == "1 held. | 0 held."
    tab.reload()
  }
}

test "on the way home, a lullaby needs a turn to spare, and a snatch is refused" {
  turns = each(2, 3)
  tab = open_with_cravings(tricks_seed, choices: earn_both)
  press_all(tab, "3 3 " + "s ".repeat(13 - turns) + "h")
  expect text_of(tab, ".clock b, .steps") == "Dawn in {turns} turns | 2 turns to go"
  expect tab.is_disabled("Lullaby") == (turns == 2)
  tab.press("g")
  expect tab.is_disabled("Snatch") and tab.count(css(".chooser")) == 0
  tab.press("l")
  expect text_of(tab, ".clock b, .steps") == "Dawn in 2 turns | 2 turns to go"
  expect text_of(tab, ".held") == "{3 - turns} held. | 1 held."
}

test "an older season has no tricks, though it brings the same cards home" {
  tab = open_season(tricks_seed)
  press_all(tab, "1 2 h h")
  next_night(tab)
  before = tab.screen()
  press_all(tab, "l g")
  expect tab.screen() == before and tab.count(css(".trick")) == 0
}
