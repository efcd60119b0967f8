import test_tabs { css, open_blank_tab, open_tab }
import ./helpers { lucky_seed, open_season, skip_night, text_of }

with test_tabs

test "a raid that was saved before cravings opens as it was, and shows the whole way's risk" {
  tab = open_blank_tab()
  moves = `{"play":{"draw":"jaws"}},{"play":"keep_still"},{"play":{"draw":"jaws"}}`
  tab.store(:local, "season", "\{\"seed\":77,\"choices\":[{moves}]}")
  tab.visit("/")
  expect text_of(tab, ".find .name") == "Liver | Great haunch"
  expect text_of(tab, ".larder, .totals") == "0 of 200 food | 22 food · 7 weight"
  expect text_of(tab, ".steps, .escape .risk") == "3 turns | <1% risk this step | 2% the whole way"
  tab.click("Carry Liver: 8 food, 2 weight")
  expect text_of(tab, ".steps, .escape .risk") == "2 turns | <1% risk this step | 1% the whole way"
  tab.click("Show the danger meter")
  expect text_of(tab, ".steps") == "2 turns" and tab.count(css(".risk")) == 0
}

test "an older season keeps its goal through a save and a reload, and the next has the new one" {
  tab = open_season(lucky_seed)
  skip_night(tab)
  tab.reload()
  expect text_of(tab, ".larder") == "0 of 200 food"
  for press in ["New season", "Start over", "Keep still"] { tab.click(press) }
  tab.reload()
  expect text_of(tab, ".larder") == "0 of 250 food"
}

test "a first visit has the new rules, and so does one with a damaged save" {
  tab = open_blank_tab()
  if each(false, true) { tab.store(:local, "season", "scribbles") }
  tab.visit("/")
  expect text_of(tab, ".larder") == "0 of 250 food"
  expect text_of(open_tab("/"), ".larder") == "0 of 250 food"
}
