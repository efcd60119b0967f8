// Two tabs share one save. A tab is behind if the other has saved, and it hasn't yet heard.
import test_tabs { css, open_tab, wait }
import ./editions { latest_edition }
import ./helpers {
  each_edition, earn_both, lucky_larder, lucky_seed, open_season, save_text, set_off_with_tricks,
  skip_night, steal, text_of, tricks_seed,
}

with test_tabs

test "two tabs play the same raid, and its food counts once" {
  edition = each_edition()
  first = open_season(edition, lucky_seed)
  second = open_tab("/")
  steal(first)
  second.click("Keep still")
  for tab in [first, second, first] { tab.click("Creep home") }
  for tab in [first, second] { expect text_of(tab, ".larder") == lucky_larder(edition) }
}

test "two tabs can't hum one lullaby twice" {
  first = open_season(latest_edition, tricks_seed, moves: set_off_with_tricks)
  second = open_tab("/")
  for tab in [first, second] { tab.press("l") }
  for tab in [first, second] {
    expect text_of(tab, ".clock b, .held, .steps")
      == "Dawn in 11 turns | 0 held. | 1 held. | 1 turn to go"
  }
}

test "two tabs that are both choosing can't use one snatch twice" {
  first = open_season(latest_edition, tricks_seed, moves: earn_both)
  second = open_tab("/")
  for tab in [first, second] { tab.press("g") }
  expect second.count(css(".chooser")) == 1
  wait(1s)
  first.click("Snatch Liver: 8 food, 2 weight")
  for tab in [first, second] {
    expect tab.count(css(".chooser")) == 0 and text_of(tab, ".find .name") == "Liver"
  }
}

test "a tab that hasn't heard of a hummed step only catches up with it" {
  ahead = open_season(latest_edition, tricks_seed, moves: set_off_with_tricks)
  ahead.press("l")
  (newer, shown) = (ahead.stored(:local, "season"), ahead.screen())
  ahead.close()

  behind = open_season(latest_edition, tricks_seed, moves: set_off_with_tricks)
  behind.store(:local, "season", newer, is_heard: false)
  expect text_of(behind, ".steps") == "2 turns to go"
  behind.press(each("l", "h"))
  expect behind.stored(:local, "season") == newer and behind.screen() == shown
}

test "a trick in a tab that's behind only catches it up" {
  tab = open_season(latest_edition, tricks_seed, moves: earn_both)
  newer = save_text(latest_edition, 15, moves: "s")
  tab.store(:local, "season", newer, is_heard: false)
  if each(false, true) {
    tab.click("Lullaby")
  } else {
    tab.click("Snatch")
    wait(1s)
    tab.click("Snatch Liver: 8 food, 2 weight")
  }

  expect tab.stored(:local, "season") == newer and tab.count(css(".chooser")) == 0
  expect text_of(tab, ".clock b, .held") == "Dawn in 15 turns | 0 held. | 0 held."
}

test "a tab that's behind doesn't spend a night of the other tab's season" {
  edition = each_edition()
  tab = open_season(edition, lucky_seed)
  steal(tab)
  tab.store(:local, "season", save_text(edition, 15), is_heard: false)
  tab.click("Creep home")
  expect tab.stored(:local, "season") == save_text(edition, 15)
}

test "a tab that's behind doesn't erase the other tab's best score" {
  edition = each_edition()
  tab = open_season(edition, lucky_seed)
  tab.store(:local, "season", save_text(edition, 15, earlier_best: 180), is_heard: false)
  tab.click("New season")
  tab.click("Start over")
  expect (tab.stored(:local, "season") else "").contains(`"earlier_best":180`)
}

test "whatever is pressed in a tab that's behind, it only catches up" {
  set_time_limit(120s)
  edition = each_edition()
  tab = open_season(edition, lucky_seed)
  (nights_over, earlier_presses, press) = each(
    (0, List<Text>(), "Draw from the ferns"),
    (0, List<Text>(), "Keep still"),
    (0, List<Text>(), "Creep home"),
    (0, ["Draw from her jaws"], "Carry Drumstick: 10 food, 4 weight"),
    (0, ["Creep home"], "Next night"),
    (0, ["New season"], "Start over"),
    (4, ["Creep home"], "New season"),
    (4, ["Creep home", "See your season"], "Play again"),
  )
  for _ in 0..nights_over { skip_night(tab) }
  for earlier in earlier_presses {
    tab.click(earlier)
    wait(1s)
  }

  newer = save_text(edition, 15, moves: "s s", earlier_best: 180)
  tab.store(:local, "season", newer, is_heard: false)
  tab.click(press)
  expect tab.stored(:local, "season") == newer
  expect text_of(tab, ".clock b") == "Dawn in 14 turns"
}
