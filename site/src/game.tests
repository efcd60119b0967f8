import test_tabs { css, open_blank_tab }
import ./helpers { text_of }

with test_tabs

test "a raid that was saved before cravings opens as it was, and shows the whole way's risk" {
  tab = open_blank_tab()
  moves = `{"play":{"draw":"jaws"}},{"play":"keep_still"},{"play":{"draw":"jaws"}}`
  tab.store(:local, "season", "\{\"seed\":77,\"choices\":[{moves}]}")
  tab.visit("/")
  expect text_of(tab, ".find .name") == "Liver | Great haunch"
  expect text_of(tab, ".larder, .totals") == "0 of 200 food | 22 food · 7 weight"
  expect text_of(tab, ".steps, .escape .risk") == "3 turns | <1% risk this step | 2% the whole way"
  tab.click("Carry Liver: 8 food, 2 weight")
  expect text_of(tab, ".steps, .escape .risk") == "2 turns | <1% risk this step | 1% the whole way"
  tab.click("Show the danger meter")
  expect text_of(tab, ".steps") == "2 turns" and tab.count(css(".risk")) == 0
}
