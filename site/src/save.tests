import test_tabs { css }
import ./helpers { notice, open_save, text_of, usual_save }

with test_tabs

test "saved choices that the rules refuse count for nothing" {
  choices = `[{"play":"lullaby"},"next_night",{"play":{"draw":"ferns"}}]`
  tab = open_save(`{"edition":"third","seed":10282,"choices":` + choices + "}")
  expect notice(tab) == ""
  expect text_of(tab, ".scene h2, .clock b") == "Night 1 of 5 · Full moon | Dawn in 15 turns"
  expect text_of(tab, ".totals, .find .name") == "14 food · 2 weight | Snail"
  expect text_of(tab, ".share b") == "52% | 31% | 17%"
}

test "the settings outlast a season and a reload" {
  tab = open_save(usual_save)
  tab.press("m")
  for press in ["Sound", "New season", "Start over"] { tab.click(press) }
  tab.reload()
  expect tab.attribute("Sound", "aria-pressed") == "true"
  expect tab.count(css(".share, .risk")) == 0
}
