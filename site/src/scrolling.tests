import test_tabs { BrowserTab, css, wait }
import ./helpers { open_with_cravings, text_of, tricks_seed }

with test_tabs

fn expect_opening_in_view(tab: BrowserTab, height: Int) {
  parts = tab.bounding_boxes(css(".scene hgroup > *, .caption"))
  expect parts.size == 4
  for part in parts { expect 0.0 <= part.y and part.y + part.height <= F64(height) }
}

test "on a phone, the next night opens with its name, forecast, cravings and first sign in view" {
  set_time_limit(120s)
  (width, height) = each((320, 568), (375, 667), (844, 390))
  tab = open_with_cravings(tricks_seed, by_touch: true)
  tab.resize(width, height)
  tab.set_frame_rate(10)
  for move in ["Draw from the ferns", "Draw from the carcass", "Creep home", "Creep home"] {
    tab.tap(move)
  }

  wait(1s)
  tab.tap("Next night")
  expect text_of(tab, ".scene h2, .scene .cravings, .caption")
    == "Night 2 of 5 · Warm rain | The chicks crave the turtle egg and the marrow bone. | "
      + "You slip into the clearing. A long snore shakes the ferns."
  expect_opening_in_view(tab, height)
}
