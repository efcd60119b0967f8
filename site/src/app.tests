import test_tabs { css, open_blank_tab, open_tab, wait }
import ./editions { Edition, latest_edition }
import ./helpers {
  each_edition, earn_both, get_home, lucky_seed, open_save, open_season, save_text,
  set_off_with_tricks, skip_night, steal, text_of, tricks_seed, unlucky_seed,
}

with test_tabs

test "drawn cards add up in the haul, and leave their pile" {
  tab = open_season(:first, lucky_seed)
  expect text_of(tab, ".figure b") == "1–4 | 1–2 | 3–7 | 1–3 | 6–14 | 2–4"
  steal(tab)
  expect text_of(tab, ".find .name") == "Drumstick | Liver | Tough hide"
  expect text_of(tab, ".find .food") == "10 | 8 | 3"
  expect text_of(tab, ".find .weight") == "weight 4 | weight 2 | weight 3"
  expect tab.count(css(".pile-jaws .taken")) == 2 and tab.count(css(".taken")) == 3
  expect text_of(tab, ".totals") == "21 food · 9 weight"
  expect text_of(tab, ".caption") == "You grab the tough hide. The tip of her tail twitches."
}

test "food counts only after the number of escape turns that's shown" {
  tab = open_season(:first, lucky_seed)
  steal(tab)
  tab.click("Keep still")
  for shown in ["3 turns", "2 turns to go", "1 turn to go"] {
    expect text_of(tab, ".steps") == shown
    expect text_of(tab, ".larder") == "0 of 200 food"
    tab.click("Creep home")
  }

  expect text_of(tab, ".larder") == "21 of 200 food"
}

test "waking her loses the haul" {
  tab = open_season(:first, unlucky_seed)
  steal(tab)
  expect text_of(tab, ".caption") == "You grab the sinew. She wakes!"
  expect text_of(tab, ".larder") == "0 of 200 food" and not tab.is_visible("Creep home")
}

test "setting a card down shortens the escape, but only before it begins" {
  tab = open_season(:first, lucky_seed)
  drumstick = "Carry Drumstick: 10 food, 4 weight"
  steal(tab)
  tab.click(drumstick)
  expect text_of(tab, ".totals, .steps") == "11 food · 5 weight | 2 turns"
  tab.click(drumstick)
  expect text_of(tab, ".totals, .steps") == "21 food · 9 weight | 3 turns"
  tab.click("Creep home")
  expect tab.is_disabled(drumstick) and tab.is_disabled("Draw from the ferns")
}

test "as dawn nears, the page warns, and then asks for a lighter haul" {
  tab = open_season(:first, lucky_seed)
  steal(tab)
  expect text_of(tab, ".advice") == "10 turns to spare. Tap a card to set it down."
  for _ in 0..10 { tab.click("Keep still") }
  expect text_of(tab, ".advice") == "Leave now to get all of this home by dawn."
  for _ in 0..2 { tab.click("Keep still") }
  expect text_of(tab, ".advice") == "Too heavy to get home by dawn. Set something down."
  expect tab.is_disabled("Creep home") and tab.is_disabled("Keep still")
  tab.click("Carry Drumstick: 10 food, 4 weight")
  tab.click("Carry Tough hide: 3 food, 3 weight")
  tab.click("Creep home")
  expect text_of(tab, ".larder") == "8 of 200 food"
}

// What the nest holds once the lucky seed's first haul is home. None of it is craved.
fn lucky_larder(edition: Edition) -> Text {
  "21 of {if edition == :first { 200 } else { 250 }} food"
}

test "a reload keeps the raid, and doesn't undo a disaster" {
  tab = open_season(each_edition(), unlucky_seed)
  steal(tab)
  tab.reload()
  expect text_of(tab, ".caption") == "You grab the sinew. She wakes!"
}

test "under the newest rules, a reload and a second tab show just the same after every move" {
  set_time_limit(120s)
  tab = open_season(latest_edition, tricks_seed, moves: "{earn_both} g:haunch")
  second = open_tab("/")
  for key in ["3", "s", "h", "l", "h"] {
    tab.press(key)
    wait(1s)
    shown = tab.screen()
    tab.reload()
    wait(1s)
    expect tab.screen() == shown and second.screen() == shown
  }

  expect tab.is_visible("Safe home") and tab.count(css(".turn:has(.tune) .dots i")) == 1
}

test "before the first move, neither a reload nor a second tab rerolls the arrival" {
  set_time_limit(120s)
  tab = open_save(if each(false, true) { "scribbles" } else { none })
  arrival = text_of(tab, ".caption")
  for _ in 0..5 {
    tab.reload()
    expect text_of(tab, ".caption") == arrival
    second = open_tab("/")
    expect text_of(second, ".caption") == arrival
    second.close()
  }
}

test "two tabs play the same raid, and its food counts once" {
  edition = each_edition()
  first = open_season(edition, lucky_seed)
  second = open_tab("/")
  steal(first)
  second.click("Keep still")
  for tab in [first, second, first] { tab.click("Creep home") }
  for tab in [first, second] { expect text_of(tab, ".larder") == lucky_larder(edition) }
}

test "two tabs can't hum one lullaby twice" {
  first = open_season(latest_edition, tricks_seed, moves: set_off_with_tricks)
  second = open_tab("/")
  for tab in [first, second] { tab.press("l") }
  for tab in [first, second] {
    expect text_of(tab, ".clock b, .held, .steps")
      == "Dawn in 11 turns | 0 held. | 1 held. | 1 turn to go"
  }
}

test "a tab that hasn't heard of a hummed step only catches up with it" {
  ahead = open_season(latest_edition, tricks_seed, moves: set_off_with_tricks)
  ahead.press("l")
  (newer, shown) = (ahead.stored(:local, "season"), ahead.screen())
  ahead.close()

  behind = open_season(latest_edition, tricks_seed, moves: set_off_with_tricks)
  behind.store(:local, "season", newer, is_heard: false)
  expect text_of(behind, ".steps") == "2 turns to go"
  behind.press(each("l", "h"))
  expect behind.stored(:local, "season") == newer and behind.screen() == shown
}

test "a tab that's behind doesn't spend a night of the other tab's season" {
  edition = each_edition()
  tab = open_season(edition, lucky_seed)
  steal(tab)
  tab.store(:local, "season", save_text(edition, 15), is_heard: false)
  tab.click("Creep home")
  expect tab.stored(:local, "season") == save_text(edition, 15)
}

test "a tab that's behind doesn't erase the other tab's record" {
  edition = each_edition()
  tab = open_season(edition, lucky_seed)
  tab.store(:local, "season", save_text(edition, 15, earlier_best: 180), is_heard: false)
  tab.click("New season")
  tab.click("Start over")
  expect (tab.stored(:local, "season") else "").contains(`"earlier_best":180`)
}

test "whatever is pressed in a tab that's behind, it only catches up" {
  set_time_limit(120s)
  edition = each_edition()
  tab = open_season(edition, lucky_seed)
  (nights_over, earlier_presses, press) = each(
    (0, List<Text>(), "Draw from the ferns"),
    (0, List<Text>(), "Keep still"),
    (0, List<Text>(), "Creep home"),
    (0, ["Draw from her jaws"], "Carry Drumstick: 10 food, 4 weight"),
    (0, ["Creep home"], "Next night"),
    (0, ["New season"], "Start over"),
    (4, ["Creep home"], "New season"),
    (4, ["Creep home", "See your season"], "Play again"),
  )
  for _ in 0..nights_over { skip_night(tab) }
  for earlier in earlier_presses {
    tab.click(earlier)
    wait(1s)
  }

  newer = save_text(edition, 15, moves: "s s", earlier_best: 180)
  tab.store(:local, "season", newer, is_heard: false)
  tab.click(press)
  expect tab.stored(:local, "season") == newer
  expect text_of(tab, ".clock b") == "Dawn in 14 turns"
}

test "the game goes on when it can't be saved" {
  edition = each_edition()
  tab = open_season(edition, lucky_seed)
  tab.set_storage_full(true)
  steal(tab)
  get_home(tab)
  expect text_of(tab, ".larder") == lucky_larder(edition)
}

test "a new season can begin when it can't be saved, and is saved once there's room" {
  tab = open_season(each_edition(), lucky_seed)
  tab.set_storage_full(true)
  steal(tab)
  for press in ["New season", "Start over", "Draw from the ferns"] { tab.click(press) }
  tab.set_storage_full(false)
  tab.click("Keep still")
  tab.reload()
  expect tab.count(css(".find")) == 1 and text_of(tab, ".clock b") == "Dawn in 14 turns"
}

test "a raid can go on if the save is erased or damaged while the page is open" {
  tab = open_season(each_edition(), lucky_seed)
  steal(tab)

  // An open page keeps its season over damaged text, but starts afresh if the save is erased.
  is_erased = each(false, true)
  tab.store(:local, "season", if is_erased { none } else { "scribbles" })
  tab.click("Draw from the ferns")
  tab.reload()
  expect tab.count(css(".find")) == (if is_erased { 1 } else { 4 })
}

test "a first season can be played, though not even its seed can be saved" {
  tab = open_blank_tab()
  tab.set_storage_full(true)
  tab.visit("/")
  arrival = text_of(tab, ".past")
  tab.click("Draw from the ferns")
  expect tab.count(css(".find")) == 1 and tab.texts(css(".past")).first() == arrival
}

test "a damaged save gives way to a new season" {
  tab = open_season(each_edition(), lucky_seed)
  tab.store(:local, "season", "scribbles")
  tab.reload()
  tab.click("Draw from the ferns")
  expect tab.count(css(".find")) == 1
  expect tab.stored(:local, "season.unread") == "scribbles"
}

test "a raid plays out the same with the sound on" {
  tab = open_season(:first, lucky_seed)
  expect tab.attribute("Sound", "aria-pressed") == "false"
  tab.click("Sound")
  expect tab.attribute("Sound", "aria-pressed") == "true"
  steal(tab)
  get_home(tab)
  expect text_of(tab, ".larder") == "21 of 200 food"
}

test "clicking at random never breaks the page" {
  set_time_limit(120s)
  open_tab("/").run_random_steps(150)
}

test "under each edition, clicking at random on the way home never breaks the page" {
  set_time_limit(120s)
  edition = each_edition()
  tab = open_season(edition, tricks_seed, moves: set_off_with_tricks)
  expect text_of(tab, ".steps") == "2 turns to go"
  if each(false, true) { tab.press("l") }
  tab.run_random_steps(25)
}
