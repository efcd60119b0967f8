import test_tabs { css }
import ./editions { latest_edition }
import ./helpers {
  column, earn_both, earn_lullaby, next_night, open_season, press_all, text_of, tricks_seed,
}

with test_tabs

test "a lullaby is spent, and the meter, the row of turns and the chart all reckon with it" {
  tab = open_season(latest_edition, tricks_seed, moves: earn_both)
  press_all(tab, "3 3")
  expect text_of(tab, ".share b") == "5% | 22% | 73%"
  expect text_of(tab, "#about-lullaby > *") == "1 held. | She sinks a stage"

  // The first two shares become deep sleep and the third dreaming. A snore weighs those 5 to 1.
  tab.click("Lullaby")
  expect text_of(tab, ".share b") == "65% | 35% | 0%"
  expect text_of(tab, ".pile .risk") == "0% risk | 0% risk | 0% risk"
  expect text_of(tab, ".caption") == "You hum a lullaby. A long snore shakes the ferns."
  expect text_of(tab, ".past:has(.tune)") == "Lullaby, snore"
  expect text_of(tab, "#about-lullaby > *") == "0 held. | None held" and tab.is_disabled("Lullaby")
  tab.press("l")
  expect text_of(tab, ".clock b, .steps") == "Dawn in 13 turns | 3 turns"

  press_all(tab, "h h h")
  expect tab.count(css("{column(2)} .truth.nearly_awake")) == 1
  expect tab.name_of(css(".turn:has(.tune)"))
    == "You hum a lullaby. Lullaby, snore. Estimate: 65% deep sleep, 35% dreaming. Truth: dreaming."
}

test "a lullaby that's sung is gone, and cravings that are lost earn nothing" {
  tab = open_season(latest_edition, 45599, moves: "{earn_lullaby} ".repeat(2))
  nest = text_of(tab, ".larder")
  expect text_of(tab, ".trick-lullaby .held") == "2 held."
  press_all(tab, "1 l 2 h")
  expect tab.count(css(".find.craved")) == 2 and text_of(tab, ".steps") == "1 turn to go"
  tab.press("h")
  expect text_of(tab, ".loss, .earnings")
    == "31 food lost | You earned no tricks. You hold 1 lullaby and 0 snatches."
  next_night(tab)
  for _ in 0..2 {
    expect text_of(tab, ".larder") == nest and text_of(tab, ".held") == "1 held. | 0 held."
    tab.reload()
  }
}

test "before hummed steps, a lullaby on the way home needs a turn to spare, and a snatch is refused" {
  turns = each(2, 3)
  tab = open_season(:second, tricks_seed, moves: earn_both)
  press_all(tab, "3 3 " + "s ".repeat(13 - turns) + "h")
  expect text_of(tab, ".clock b, .steps") == "Dawn in {turns} turns | 2 turns to go"
  expect tab.is_disabled("Lullaby") == (turns == 2)
  expect text_of(tab, ".trick-lullaby .hint")
    == (if turns == 2 { "No time left" } else { "She sinks a stage" })
  tab.press("g")
  expect tab.is_disabled("Snatch") and tab.count(css(".chooser")) == 0
  tab.press("l")
  expect text_of(tab, ".clock b, .steps") == "Dawn in 2 turns | 2 turns to go"
  expect text_of(tab, ".held") == "{3 - turns} held. | 1 held."
}

test "with no turns to spare, a lullaby can be hummed on a step, though a snatch is refused" {
  tab = open_season(latest_edition, tricks_seed, moves: earn_both)
  press_all(tab, "3 3 " + "s ".repeat(11) + "h g")
  expect text_of(tab, ".clock b, .steps") == "Dawn in 2 turns | 2 turns to go"
  expect text_of(tab, "#about-lullaby > *") == "1 held. | Also a step home"
  expect tab.is_disabled("Keep still")
    and tab.is_disabled("Snatch")
    and tab.count(css(".chooser")) == 0
  if each(false, true) { tab.click("Lullaby") } else { tab.press("l") }
  expect text_of(tab, ".clock b, .steps") == "Dawn in 1 turn | 1 turn to go"
  expect text_of(tab, ".held") == "0 held. | 1 held."

  before = (tab.screen(), tab.stored(:local, "season"))
  tab.press("l")
  expect (tab.screen(), tab.stored(:local, "season")) == before
  tab.press("h")
  expect text_of(tab, ".gain") == "+23 food"
  expect tab.count(css(".turn:nth-last-child(3) .truth.deep")) == 1
}

test "the meter, the caption and the row of turns have a hummed step's lullaby and its noise" {
  // Two lullabies and a step leave no chance that she's nearly awake, so the third leaves her in
  // deep sleep. Noise 1 makes that 85 to 15, and a twitch weighs those by 10 and 35.
  tab = open_season(latest_edition, 5204, moves: "{earn_lullaby} ".repeat(3))
  press_all(tab, "3 3 3 l l h")
  expect text_of(tab, ".share b, .steps") == "97% | 3% | 0% | 3 turns to go"
  tab.press("l")
  expect text_of(tab, ".share b") == "62% | 38% | 0%"
  expect text_of(tab, ".steps, .escape .risk")
    == "2 turns to go | 0% risk this step | 1% the whole way"
  expect text_of(tab, ".caption")
    == "You creep on, humming a lullaby. The tip of her tail twitches."
  expect text_of(tab, ".past:has(.tune):has(.dots i)") == "Lullaby and noise 1, tail twitch"
  expect (tab.count(css(".past .tune")), tab.count(css(".past:has(.tune) .dots i"))) == (3, 1)
}

test "a hummed last step brings home the food and earns tricks, and the chart shows it" {
  (seed, sign, truth) = each((4644, "snore", "deep sleep"), (22075, "tail twitch", "dreaming"))
  tab = open_season(latest_edition, seed, moves: earn_lullaby)
  press_all(tab, "1 3 h")
  expect text_of(tab, ".find .name, .steps") == "Turtle egg | Liver | 1 turn to go"
  expect text_of(tab, ".larder, .trick-lullaby .held") == "14 of 250 food | 1 held."
  tab.press("l")
  for _ in 0..2 {
    expect text_of(tab, ".larder, .gain") == "38 of 250 food | +24 food"
    expect text_of(tab, ".earnings") == "You earned a lullaby. You hold 1 lullaby and 0 snatches."
    expect text_of(tab, ".caption")
      == "You tumble into the burrow, humming a lullaby. She sleeps on."
    expect tab.count(css(".turn:nth-last-child(2) .truth.dreaming")) == 1
    expect tab.count(css(".turn:last-child :is(.tune, .dots i)")) == 2
    retold = text_of(tab, ".detail")
    expect retold.starts_with("You creep on, humming a lullaby. Lullaby and noise 1, {sign}.")
    expect retold.ends_with("Truth: {truth}.")
    tab.reload()
  }
}

test "before you set off, a lullaby is silent, needs a turn to spare, and doesn't start the escape" {
  turns = each(5, 1)
  tab = open_season(latest_edition, tricks_seed, moves: earn_both)
  press_all(tab, "g:liver " + "s ".repeat(15 - turns))
  expect text_of(tab, ".clock b, .find .name")
    == "Dawn in {turns.with_noun("turn", "turns")} | Liver"
  before = (tab.screen(), tab.stored(:local, "season"))
  tab.press("l")
  if turns == 1 {
    expect (tab.screen(), tab.stored(:local, "season")) == before
  } else {
    expect text_of(tab, ".clock b, .held, .steps") == "Dawn in 4 turns | 0 held. | 0 held. | 1 turn"
    expect (tab.count(css(".past .tune")), tab.count(css(".past:has(.tune) .dots i"))) == (1, 0)
    tab.click("Draw from the ferns")
    expect tab.count(css(".find")) == 2
  }
}

test "the first edition has no tricks, though it brings the same cards home" {
  tab = open_season(:first, tricks_seed)
  press_all(tab, "1 2 h h")
  next_night(tab)
  before = tab.screen()
  press_all(tab, "l g")
  expect tab.screen() == before and tab.count(css(".trick")) == 0
}
