import test_tabs { BrowserTab, css, role, wait }
import ./helpers { open_with_cravings, press_all, text_of, tricks_seed }

with test_tabs

// Rests the mouse on the target until its tooltip shows.
fn rest_on(tab: BrowserTab, target: Str) {
  tab.hover(target)
  wait(1s)
  expect tab.texts(role(:tooltip)) == [tab.attribute(target, "data-tip") else ""]
}

test "the step's tooltip leaves the whole way's risk to be read and clicked" {
  set_time_limit(120s)
  (width, height) = each((1920, 1000), (1280, 800), (1366, 660), (800, 1100))
  tab = open_with_cravings(tricks_seed)
  tab.resize(width, height)
  press_all(tab, "1 2")
  rest_on(tab, css(".risk", text: "1% risk this step"))
  whole_way = css(".risk", text: "3% the whole way")
  expect not tab.bounding_box(css(".floating-panel")).overlaps(tab.bounding_box(whole_way))
  tab.click(whole_way)
  expect text_of(tab, ".clock b, .steps") == "Dawn in 13 turns | 1 turn to go"
}
