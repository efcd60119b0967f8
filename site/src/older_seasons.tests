// A season from an older version of the page keeps its rules, and the next has the newest. The
// saves that are written out here are as those versions wrote them.
import json
import test_tabs { BrowserTab, css, open_tab }
import ./editions { Edition }
import ./helpers {
  choices_text, earn_both, lucky_seed, open_save, open_season, see_season, skip_night,
  skip_to_finale, text_of, tricks_seed,
}
import ./save { SavedSeason }

with test_tabs

test "a raid that was saved before cravings opens as it was, and shows the whole way's risk" {
  moves = `{"play":{"draw":"jaws"}},{"play":"keep_still"},{"play":{"draw":"jaws"}}`
  tab = open_save("\{\"seed\":77,\"choices\":[{moves}]}")
  expect text_of(tab, ".find .name") == "Liver | Great haunch"
  expect text_of(tab, ".larder, .totals") == "0 of 200 food | 22 food · 7 weight"
  expect text_of(tab, ".steps, .escape .risk") == "3 turns | <1% risk this step | 2% the whole way"
  tab.click("Carry Liver: 8 food, 2 weight")
  expect text_of(tab, ".steps, .escape .risk") == "2 turns | <1% risk this step | 1% the whole way"
  tab.click("Show the danger meter")
  expect text_of(tab, ".steps") == "2 turns" and tab.count(css(".risk")) == 0
}

test "in a season that was saved before hummed steps, a lullaby on the way home isn't a step" {
  first_night = `{"play":{"draw":"ferns"}},{"play":{"draw":"carcass"}},`
    + `{"play":"step"},{"play":"step"},"next_night"`
  second_night =
    `{"play":{"draw":"jaws"}},{"play":{"draw":"jaws"}},{"play":"keep_still"},{"play":"step"}`
  has_sung = each(false, true)
  choices = "{first_night},{second_night}" + (if has_sung { `,{"play":"lullaby"}` } else { "" })
  tab = open_save("\{\"edition\":\"second\",\"seed\":10282,\"choices\":[{choices}]}")
  if not has_sung { tab.press("l") }
  for _ in 0..2 {
    expect text_of(tab, ".totals b, .steps") == "23 food | 2 turns to go"
    expect text_of(tab, ".clock b, .held") == "Dawn in 11 turns | 0 held. | 1 held."
    expect text_of(tab, ".share b") == "90% | 10% | 0%"
    tab.reload()
  }
}

fn saved_edition(tab: BrowserTab) -> Edition {
  text = tab.stored(:local, "season") else panic("a season is saved")
  (json.try_decode<SavedSeason>(text) else panic("it can be read")).edition
}

test "a season from before cravings keeps its goal of 200 through a reload, and the next has 250" {
  tab = open_season(:first, lucky_seed)
  skip_night(tab)
  tab.reload()
  expect text_of(tab, ".larder") == "0 of 200 food"
  for press in ["New season", "Start over", "Keep still"] { tab.click(press) }
  tab.reload()
  expect text_of(tab, ".larder") == "0 of 250 food"
}

test "a season from before hummed steps keeps its edition, and the next has them" {
  tab = open_season(:second, tricks_seed, moves: earn_both)
  skip_night(tab)
  expect saved_edition(tab) == :second
  for press in ["New season", "Start over"] { tab.click(press) }
  expect saved_edition(tab).has_hummed_steps
}

test "a first visit has the newest rules, and so does one with a damaged save" {
  tab = open_save(if each(false, true) { "scribbles" } else { none })
  expect text_of(tab, ".larder") == "0 of 250 food"
  expect text_of(open_tab("/"), ".larder") == "0 of 250 food"
  expect saved_edition(tab).has_hummed_steps
}

test "210 food from before cravings still feeds five chicks, and is the next season's best" {
  moves = """
    3 3 2 1 1 3 s 2 2 h h h h h h /
    3 2 3 1 3 2 1 2 h h h h h h h /
    1 1 3 1 3 s 1 2 s 3 h h h h h h /
    3 1 3 3 s h h h h /
    3 2 s s 3 s 3 s 3 h h h h h
    """
  tab = open_save(`{"seed":358,"earlier_best":180,"choices":` + choices_text(moves) + "}")
  see_season(tab)
  expect text_of(tab, ".larder, .finale h2") == "210 of 200 food | The whole nest is fed!"
  expect tab.count(css(".progress .fed")) == 5 and tab.count(css(".finale .fed")) == 5

  tab.click("Play again")
  expect text_of(tab, ".larder, .held") == "0 of 250 food | 0 held. | 0 held."
  expect tab.count(css(".pile .craved")) == 2
  skip_to_finale(tab)
  expect text_of(tab, ".score") == "You brought home 0 food. Your best is 210."
}
