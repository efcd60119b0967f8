// Reloading, and playing on when the storage is full.
import test_tabs { css, open_blank_tab, open_tab, wait }
import ./editions { latest_edition }
import ./helpers {
  each_edition, earn_both, get_home, lucky_larder, lucky_seed, notice, open_save, open_season,
  steal, text_of, tricks_seed, unlucky_seed, usual_save,
}

with test_tabs

test "a reload keeps the raid, and doesn't undo a disaster" {
  tab = open_season(each_edition(), unlucky_seed)
  steal(tab)
  tab.reload()
  expect text_of(tab, ".caption") == "You grab the sinew. She wakes!"
}

test "under the newest rules, a reload and a second tab show just the same after every move" {
  set_time_limit(120s)
  tab = open_season(latest_edition, tricks_seed, moves: "{earn_both} g:haunch")
  second = open_tab("/")
  for key in ["3", "s", "h", "l", "h"] {
    tab.press(key)
    wait(1s)
    shown = tab.screen()
    tab.reload()
    wait(1s)
    expect tab.screen() == shown and second.screen() == shown
  }

  expect tab.is_visible("Safe home") and tab.count(css(".turn:has(.tune) .dots i")) == 1
}

test "before the first move, neither a reload nor a second tab rerolls the arrival" {
  set_time_limit(120s)
  tab = open_save(if each(false, true) { "scribbles" } else { none })
  arrival = text_of(tab, ".caption")
  for _ in 0..5 {
    tab.reload()
    expect text_of(tab, ".caption") == arrival
    second = open_tab("/")
    expect text_of(second, ".caption") == arrival
    second.close()
  }
}

test "saved choices that the rules refuse count for nothing" {
  choices = `[{"play":"lullaby"},"next_night",{"play":{"draw":"ferns"}}]`
  tab = open_save(`{"edition":"third","seed":10282,"choices":` + choices + "}")
  expect notice(tab) == ""
  expect text_of(tab, ".scene h2, .clock b") == "Night 1 of 5 · Full moon | Dawn in 15 turns"
  expect text_of(tab, ".totals, .find .name") == "14 food · 2 weight | Snail"
  expect text_of(tab, ".share b") == "52% | 31% | 17%"
}

test "the settings outlast a season and a reload" {
  tab = open_save(usual_save)
  tab.press("m")
  for press in ["Sound", "New season", "Start over"] { tab.click(press) }
  tab.reload()
  expect tab.attribute("Sound", "aria-pressed") == "true"
  expect tab.count(css(".share, .risk")) == 0
}

test "the game goes on when it can't be saved" {
  edition = each_edition()
  tab = open_season(edition, lucky_seed)
  tab.set_storage_full(true)
  steal(tab)
  get_home(tab)
  expect text_of(tab, ".larder") == lucky_larder(edition)
}

test "a new season can begin when it can't be saved, and is saved once there's room" {
  tab = open_season(each_edition(), lucky_seed)
  tab.set_storage_full(true)
  steal(tab)
  for press in ["New season", "Start over", "Draw from the ferns"] { tab.click(press) }
  tab.set_storage_full(false)
  tab.click("Keep still")
  tab.reload()
  expect tab.count(css(".find")) == 1 and text_of(tab, ".clock b") == "Dawn in 14 turns"
}

test "a first visit can be played, though not even its seed can be saved" {
  tab = open_blank_tab()
  tab.set_storage_full(true)
  tab.visit("/")
  arrival = text_of(tab, ".past")
  tab.click("Draw from the ferns")
  expect tab.count(css(".find")) == 1 and tab.texts(css(".past")).first() == arrival
}
