import test_tabs { BrowserTab, css, wait }
import ./editions { latest_edition }
import ./helpers { earn_both, open_season, press_all, text_of, tricks_seed }

with test_tabs

fn expect_opening_in_view(tab: BrowserTab, height: Int) {
  wait(200ms)
  parts = tab.bounding_boxes(css(".scene hgroup > *, .caption"))
  expect parts.size == 4
  for part in parts { expect 0.0 <= part.y and part.y + part.height <= F64(height) }
}

test "on a phone, the next night opens with its name, forecast, cravings and first sign in view" {
  set_time_limit(120s)
  (width, height) = each((320, 568), (375, 667), (844, 390))
  tab = open_season(latest_edition, tricks_seed, by_touch: true)
  tab.resize(width, height)
  tab.set_frame_rate(10)
  for move in ["Draw from the ferns", "Draw from the carcass", "Creep home", "Creep home"] {
    tab.tap(move)
  }

  wait(1s)
  tab.tap("Next night")
  expect text_of(tab, ".scene h2, .scene .cravings, .caption")
    == "Night 2 of 5 · Warm rain | The chicks crave the turtle egg and the marrow bone. | "
      + "You slip into the clearing. A long snore shakes the ferns."
  expect_opening_in_view(tab, height)
}

fn scroll_down(tab: BrowserTab) {
  tab.hover(css("main > :last-child h2"))
  tab.scroll_by(css("main > :last-child h2"), 0.0, 2000.0)
  wait(1s)
}

test "however a night or a season begins, and wherever the page was, it opens in view" {
  set_time_limit(120s)
  (width, height) = each((320, 568), (480, 320), (568, 320), (667, 375), (844, 390), (1024, 420))
  tab = open_season(latest_edition, tricks_seed)
  tab.set_reduced_motion(true)
  tab.set_frame_rate(10)
  tab.resize(width, height)
  tab.reload()
  expect_opening_in_view(tab, height)
  for night in 1..=5 {
    tab.press("h")
    scroll_down(tab)
    tab.press("enter")
    if night == 5 { tab.click("Play again") }
    expect tab.has_text(css(".scene h2"), "Night {night % 5 + 1}")
    expect_opening_in_view(tab, height)
  }

  // This goes from one first night to another.
  tab.focus("New season")
  scroll_down(tab)
  tab.press("enter")
  tab.click("Start over")
  expect_opening_in_view(tab, height)

  scroll_down(tab)
  tab.store(:local, "season", "scribbles")
  tab.reload()
  wait(1s)
  expect_opening_in_view(tab, height)
  expect tab.bounding_box(css(".lost-save")).y >= 0.0
}

test "no move during a raid scrolls the page" {
  set_time_limit(120s)
  (width, height) = each((320, 568), (844, 390))
  tab = open_season(latest_edition, tricks_seed, moves: earn_both, by_touch: true)
  tab.set_reduced_motion(true)
  tab.set_frame_rate(10)
  tab.resize(width, height)
  tab.hover("Creep home")
  top = tab.bounding_box(css(".game")).y
  expect top < 0.0
  for keys in ["g tab enter", "3", "s", "3", "s", "h", "l"] {
    press_all(tab, keys)
    wait(200ms)
    expect tab.is_visible("Creep home") and tab.bounding_box(css(".game")).y == top
  }
}

test "nor does a haul that grows by a row, with the meter in view below it" {
  set_time_limit(120s)
  tab = open_season(:first, 15)
  tab.set_reduced_motion(true)
  tab.resize(375, 667)
  wait(200ms)
  tab.scroll_by(css(".caption"), 0.0, 500.0)
  top = tab.bounding_box(css(".game")).y
  expect top == -500.0
  for key in "2 2 2 1 1".words() {
    tab.press(key)
    expect tab.bounding_box(css(".game")).y == top
  }
}
