import test_tabs { BrowserTab, css, wait }
import ./helpers {
  column, get_home, lucky_seed, open_season, skip_night, steal, text_of, unlucky_seed,
}

with test_tabs

fn bars(tab: BrowserTab, turn: Int, attribute: Str) -> List<Text> {
  Stage.all.map(stage => tab.attribute(css("{column(turn)} .bar.{stage.name}"), attribute) else "")
}

test "the truth appears only after the raid, with a mark for each turn" {
  tab = open_season(:first, lucky_seed)
  steal(tab)
  expect tab.count(css(".truth")) == 0
  get_home(tab)
  stages = ["dreaming", "dreaming", "nearly_awake", "dreaming", "deep", "deep", "deep", "deep"]
  expect tab.count(css(".truth")) == stages.size
  for turn, stage in stages { expect tab.count(css("{column(turn)} .truth.{stage}")) == 1 }
  expect text_of(tab, ".lane") == "Awake | Nearly awake | Dreaming | Deep sleep"
  expect tab.attribute(css(".line polyline"), "points") == "1,5 3,5 5,3 7,5 9,7 11,7 13,7 15,7"
}

test "each turn's estimate is what the meter said at the time" {
  tab = open_season(:first, lucky_seed)
  var readings = List<List<Text>>()
  for move in ["Draw from her jaws", "Keep still", "Keep still", "Creep home", "Creep home"] {
    readings.push(tab.texts(css(".share b")) + ["0%"])
    tab.click(move)
  }

  for turn, reading in readings { expect bars(tab, turn, "height").map(n => "{n}%") == reading }
  expect bars(tab, 1, "y") == ["69", "15", "0", "0"]
}

test "the turn that woke her shows the risk that was run" {
  // A snore, a claw flex and an eye flicker leave 1.2%, 12.7% and 86.1%. Noise 1 then wakes her
  // from a quarter of the last, and leaves 3.57%, 25.65%, 49.26% and 21.53%.
  tab = open_season(:first, unlucky_seed)
  steal(tab)
  expect bars(tab, 3, "height") == ["3", "26", "49", "22"]
  expect tab.texts(css(".result > *")) == [
    "You woke the tyrant",
    "22 food lost",
    "By the clues, the chance of that noise waking her was 22%.",
    "The best estimate named her true stage 3 of 3 times.",
  ]
}

test "a safe return gives the food, and the closest call" {
  // She was 82.7% nearly awake after the eye flicker, and the hide's noise wakes half of those.
  tab = open_season(:first, lucky_seed)
  steal(tab)
  get_home(tab)
  expect text_of(tab, ".gain") == "+21 food"
  expect tab.is_visible("By the clues, the chance of your riskiest noise waking her was 41%.")
  expect tab.is_visible("The best estimate named her true stage 7 of 8 times.")
}

test "the estimate is judged on the turns whose sign was missed too" {
  // A snore and two missed signs all leave deep sleep the likeliest, wrongly. An eye flicker then
  // makes her 48% nearly awake, as she is, and the last step wakes her.
  tab = open_season(:first, 470)
  skip_night(tab)
  for move in ["Draw from her jaws", "Keep still", "Creep home", "Creep home"] { tab.click(move) }
  expect tab.is_visible("The best estimate named her true stage 1 of 4 times.")
  expect tab.is_visible("By the clues, the chance of that noise waking her was 12%.")
}

test "pointing at a turn retells it" {
  tab = open_season(:first, lucky_seed)
  steal(tab)
  get_home(tab)
  tab.hover(css(column(1)))
  expect text_of(tab, ".detail")
    == "You grab the drumstick. Noise 4, drool. "
      + "Estimate: 31% deep sleep, 54% dreaming, 15% nearly awake. Truth: dreaming."
}

test "a click too many doesn't skip the review" {
  tab = open_season(:first, unlucky_seed)
  steal(tab)
  expect tab.is_disabled("Next night")
  wait(1s)
  tab.click("Next night")
  expect text_of(tab, ".totals") == "0 food · 0 weight" and tab.count(css(".truth")) == 0
}

test "an estimate that gave the truth a small chance is retold with it" {
  tab = open_season(:first, 2547)
  for move in ["Draw from the ferns", "Creep home"] { tab.click(move) }
  tab.hover(css(column(1)))
  expect text_of(tab, ".detail")
    == "You grab the turtle egg. Noise 2, drool. "
      + "Estimate: 84% deep sleep, 16% dreaming, <1% nearly awake. Truth: nearly awake."
}
