import test_tabs { BrowserTab, css }
import ./editions { latest_edition }
import ./helpers {
  column, each_edition, earn_lullaby, lucky_seed, open_season, skip_night, steal, text_of,
  unlucky_seed,
}
import ./nights { Night }
import ./season

with test_tabs

test "the meter and the risks agree with Bayes' rule, worked out by hand" {
  // Noise 2 gives 75 to 25, and a claw flex weighs those by 5 and 30.
  tab = open_season(:first, lucky_seed)
  expect text_of(tab, ".share") == "Deep sleep 33% | Dreaming 67% | Nearly awake 0%"

  // Noise 4 makes that 2 to 7 to 6, and drool weighs those by 30, 15 and 5.
  tab.click("Draw from her jaws")
  expect text_of(tab, ".share") == "Deep sleep 31% | Dreaming 54% | Nearly awake 15%"
  expect tab.attribute(css(".arc.nearly_awake"), "stroke-dasharray") == "15 100"
  expect tab.attribute(css(".arc.nearly_awake"), "stroke-dashoffset") == "-85"

  // If she's nearly awake, the piles wake her 33%, 53% and 70% of the time, and a step 25%. The
  // drumstick takes two steps, and the second adds 4.13% to the first's 3.85%.
  expect text_of(tab, ".risk")
    == "5% risk | 8% risk | 11% risk | 0% risk | 4% risk this step | 8% the whole way"
}

test "when two stages are close, the likelier one gets the larger figure" {
  // A claw flex, a twitch and drool leave 47.58%, 47.63% and 4.79%.
  tab = open_season(:first, 2146)
  for _ in 0..2 { tab.click("Draw from the carcass") }
  expect text_of(tab, ".share") == "Deep sleep 47% | Dreaming 48% | Nearly awake 5%"
}

test "the meter doesn't call a small chance 0%, just before it comes true" {
  // A snore and drool leave 83.5%, 16.2% and 0.3%.
  tab = open_season(:first, 2547)
  tab.click("Draw from the ferns")
  expect text_of(tab, ".share") == "Deep sleep 84% | Dreaming 16% | Nearly awake <1%"
  tab.click("Creep home")
  expect tab.is_visible("You woke the tyrant")
}

// Every sign can come from every stage, so only the arrival rules one out: it can't lift her twice.
test "the meter and the chart rule out a stage only if she can't be in it" {
  tab = open_season(:first, each(0..12))
  for turn, move in ["Keep still", "Draw from the ferns", "Keep still", "Creep home"] {
    ruled_out = sleeping_stages.filter(stage => text_of(tab, ".share.{stage.name} b") == "0%")
    expect ruled_out.map(stage => stage.name) == (if turn == 0 { ["nearly_awake"] } else { [] })
    tab.click(move)
  }

  for turn in 0..5 {
    retold = tab.name_of(css(column(turn)))
    expect retold.contains("% deep sleep") and retold.contains("% dreaming")
    expect retold.contains("% nearly awake") == (turn > 0)
  }
}

test "in the rain, the risks go by the hushed cards, and a missed sign favors no stage" {
  // Drool gives 6 to 1, and noise 3 makes that 3.65 to 2.95 to 0.4.
  tab = open_season(:first, unlucky_seed)
  skip_night(tab)
  tab.click("Draw from her jaws")
  expect text_of(tab, ".past") == "Noise 2, drool | Noise 3, no sign"
  expect text_of(tab, ".share") == "Deep sleep 52% | Dreaming 42% | Nearly awake 6%"

  // With the haunch gone, the piles wake her from nearly awake 25%, 33% and 49% of the time.
  expect text_of(tab, ".risk")
    == "1% risk | 2% risk | 3% risk | 0% risk | 1% risk this step | 4% the whole way"
}

test "under the comet, the risks go by the louder cards, but a step is no louder" {
  // A twitch gives 6 to 7, noise 3 makes that 3.95 to 6.25 to 2.8, and an eye flicker weighs those
  // by 2, 4 and 40. That gives 5.45%, 17.25% and 77.29%.
  tab = open_season(:first, lucky_seed)
  for _ in 0..4 { skip_night(tab) }
  tab.click("Draw from the carcass")
  expect text_of(tab, ".past") == "Noise 2, tail twitch | Noise 3, eye flicker"
  expect text_of(tab, ".share") == "Deep sleep 6% | Dreaming 17% | Nearly awake 77%"

  // With the rib gone, the piles wake her from nearly awake 57%, 74% and 87% of the time.
  expect text_of(tab, ".risk")
    == "44% risk | 57% risk | 67% risk | 0% risk | 19% risk this step | 19% the whole way"
}

test "the dial's eye opens, and the risks change color, as the danger grows" {
  // She's 54% dreaming and 15% nearly awake, and the risks are 5%, 8%, 11%, 0%, 4% and 8%.
  tab = open_season(:first, lucky_seed)
  tab.click("Draw from her jaws")
  expect (tab.attribute(css(".meter .eye"), "style") else "").contains("scale: 1 0.268")
  expect text_of(tab, ".chancy") == "5% risk | 8% risk | 11% risk | 8% the whole way"
  expect tab.count(css(".reckless")) == 0

  // An eye flicker makes her 83% nearly awake.
  tab.click("Draw from her jaws")
  expect (tab.attribute(css(".meter .eye"), "style") else "").contains("scale: 1 0.85")
  expect text_of(tab, ".risk:not(.reckless)") == "0% risk"
}

test "the whole way's risk follows the haul, and then the steps that are left" {
  // She's 3.57%, 57.07% and 39.36%, so one, two and three steps risk 9.84%, 17.39% and 23.25%.
  tab = open_season(:first, lucky_seed)
  steal(tab)
  for (card, shown) in [
    ("Drumstick: 10 food, 4 weight", "10% risk this step | 17% the whole way"),
    ("Liver: 8 food, 2 weight", "10% risk this step | 10% the whole way"),
    ("Drumstick: 10 food, 4 weight", "10% risk this step | 23% the whole way"),
  ] {
    tab.click("Carry {card}")
    expect text_of(tab, ".escape .risk") == shown
  }

  tab.click("Creep home")
  expect text_of(tab, ".steps, .escape .risk")
    == "2 turns to go | 19% risk this step | 31% the whole way"
}

test "a haul that's too heavy to get home has neither risk" {
  tab = open_season(:first, lucky_seed)
  steal(tab)
  for _ in 0..10 { tab.press("s") }
  expect tab.count(css(".escape .risk")) == 2
  tab.press("s")
  expect text_of(tab, ".escape .footnote") == "Too heavy"
}

test "turning the meter off hides the risks too, and is remembered" {
  tab = open_season(each_edition(), lucky_seed)
  expect tab.count(css(".share, .arc, .risk")) == 12
  tab.click("Show the danger meter")
  tab.reload()
  expect tab.count(css(".share, .arc, .risk")) == 0
}

test "two raids with the same clues look the same, though she's in different stages" {
  expect season.replay(:first, 6, [:play(:step)]).tonight.true_stages()?.first() == :dreaming
  expect season.replay(:first, 10, [:play(:step)]).tonight.true_stages()?.first() == :deep
  dreaming = open_season(:first, 6).screen()
  expect open_season(:first, 10).screen() == dreaming
}

// Plays a raid to its end. Gives what the page showed before each move, and then her stage each
// time.
fn watch(tab: BrowserTab, moves: List<Text>) -> (List<Text>, List<Text>) {
  var screens = List<Text>()
  for move in moves {
    arcs = sleeping_stages.map(
      stage => tab.attribute(css(".arc.{stage.name}"), "stroke-dasharray")
        else panic("the dial is drawn")
    )
    screens.push(tab.screen() + arcs.join(", "))
    tab.click(move)
  }

  stages = List.filled_by(
    moves.size,
    turn => tab.attribute(css("{column(turn)} .truth"), "class") else panic("the raid is over"),
  )
  tab.close()
  (screens, stages)
}

fn watch_first_edition_raid(seed: Int, night: Night) -> (List<Text>, List<Text>) {
  tab = open_season(:first, seed)
  for _ in 1..night.number() { skip_night(tab) }
  watch(tab, ["Draw from her jaws", "Keep still", "Creep home", "Creep home"])
}

test "in the first edition, two raids with the same clues look the same until they end" {
  set_time_limit(120s)

  // A search found these seeds. After the draw, she's nearly awake with the first and in deep sleep
  // with the second. In the rain and the fog, that turn's sign is missed.
  (night, restless_seed, calm_seed) = each(
    (Night.moon, 3939, 4132),
    (Night.rain, 470, 1136),
    (Night.fog, 1032, 1929),
    (Night.midsummer, 1199, 1377),
    (Night.comet, 1645, 1900),
  )
  (restless_screens, restless_stages) = watch_first_edition_raid(restless_seed, night)
  (calm_screens, calm_stages) = watch_first_edition_raid(calm_seed, night)
  expect (restless_stages[1], calm_stages[1]) == ("truth nearly_awake", "truth deep")
  for turn in 0..4 {
    expect restless_stages[turn] != calm_stages[turn]
    expect restless_screens[turn] == calm_screens[turn]
  }
}

// The second of three steps is hummed, but on the first night, when no lullaby can be held.
fn watch_newest_raid(seed: Int, night: Night) -> (List<Text>, List<Text>) {
  tab = open_season(latest_edition, seed, moves: if night == :moon { "" } else { earn_lullaby })
  for _ in 2..night.number() { skip_night(tab) }
  second_step = if night == :moon { "Creep home" } else { "Lullaby" }
  watch(tab, ["Draw from her jaws", "Draw from her jaws", "Creep home", second_step, "Creep home"])
}

test "under the newest rules too, two raids with the same clues look the same until they end" {
  set_time_limit(120s)

  // A search found these seeds, whose cravings are the same too. After the first step, she's nearly
  // awake with the first and in deep sleep with the second. In the fog, the next sign is missed.
  (night, restless_seed, calm_seed) = each(
    (Night.moon, 215_226, 3727),
    (Night.rain, 1_211_699, 357_937),
    (Night.fog, 164_305, 112_560),
    (Night.midsummer, 2_424_333, 1_359_853),
    (Night.comet, 182_007, 1_434_278),
  )
  (restless_screens, restless_stages) = watch_newest_raid(restless_seed, night)
  (calm_screens, calm_stages) = watch_newest_raid(calm_seed, night)
  expect (restless_stages[3], calm_stages[3]) == ("truth nearly_awake", "truth deep")
  expect calm_screens[4].contains("humming a lullaby") == (night != :moon)
  for turn in 0..5 {
    expect restless_stages[turn] != calm_stages[turn]
    expect restless_screens[turn] == calm_screens[turn]
  }
}
