import test_tabs { BoundingBox, BrowserTab, css, role, wait }
import ./editions { latest_edition }
import ./helpers { earn_both, open_season, press_all, text_of, tricks_seed }

with test_tabs

// Rests the mouse on the target until its tooltip shows.
fn rest_on(tab: BrowserTab, target: Str) {
  // Getting there may scroll the page, which hides a tooltip until the mouse has come back.
  tab.hover(target)
  wait(100ms)
  tab.point_at(css(".game"), 1.0, 1.0 - tab.bounding_box(css(".game")).y)
  tab.hover(target)
  wait(1s)
  expect tab.texts(role(:tooltip)) == [tab.attribute(target, "data-tip") else ""]
}

test "the step's tooltip leaves the whole way's risk to be read and clicked" {
  set_time_limit(120s)
  (width, height) = each((1920, 1000), (1280, 800), (1366, 660), (800, 1100))
  tab = open_season(latest_edition, tricks_seed)
  tab.resize(width, height)
  tab.set_reduced_motion(true)
  tab.set_frame_rate(10)
  press_all(tab, "1 2")
  rest_on(tab, css(".risk", text: "1% risk this step"))
  whole_way = css(".risk", text: "3% the whole way")
  expect not tab.bounding_box(css(".floating-panel")).overlaps(tab.bounding_box(whole_way))
  tab.click(whole_way)
  expect text_of(tab, ".clock b, .steps") == "Dawn in 13 turns | 1 turn to go"
}

// These are all the kinds of tooltip, as a test of the help makes sure.
const tipped: List<Text> = [
  "[aria-label=Sound]",
  "[aria-label='New season']",
  ".past:first-child .clue",
  ".needed:last-child",
  ".pile-ferns .risk",
  ".pile-jaws .risk",
  ".still .risk",
  ".escape .risk:first-child",
  ".escape .risk:last-child",
]

const move_buttons: List<Text> = [
  ".pile-ferns", ".pile-carcass", ".pile-jaws", ".still", ".trick-lullaby", ".find", ".escape",
]

fn saved(tab: BrowserTab) -> Text { tab.stored(:local, "season") else panic("a season is saved") }

fn moves_played(tab: BrowserTab) -> Int { saved(tab).split_text(`"play"`).list().size - 1 }

// Clicks the middle of the part of the button that's under the tooltip.
fn click_under(tab: BrowserTab, button: Str, tip: BoundingBox) {
  box = tab.bounding_box(button)
  x = (max(box.x, tip.x) + min(box.x + box.width, tip.x + tip.width)) / 2.0
  y = (max(box.y, tip.y) + min(box.y + box.height, tip.y + tip.height)) / 2.0
  tab.point_at(button, x - box.x, y - box.y)
  tab.pointer_down()
  tab.pointer_up()
}

test "no tooltip hides either risk of the way home, or takes a click from a move" {
  set_time_limit(120s)
  (width, height) = each((320, 568), (560, 800), (561, 800), (961, 660), (1920, 1000))
  tab = open_season(latest_edition, tricks_seed, moves: "{earn_both} 3")
  tab.resize(width, height)
  tab.set_reduced_motion(true)
  tab.set_frame_rate(10)
  before = saved(tab)
  played = moves_played(tab)
  for mark in tipped {
    rest_on(tab, css(mark))
    tip = tab.bounding_box(css(".floating-panel"))
    expect not tab.bounding_boxes(css(".escape .risk")).any(risk => risk.overlaps(tip))
    covered = move_buttons.filter(button => tab.bounding_box(css(button)).overlaps(tip))
    for button in covered {
      rest_on(tab, css(mark))
      click_under(tab, css(button), tab.bounding_box(css(".floating-panel")))
      expect moves_played(tab) == played + 1
      tab.store(:local, "season", before)
    }
  }
}

test "a button that lifts under the mouse still takes a click on its edge" {
  set_time_limit(120s)
  tab = open_season(latest_edition, tricks_seed, moves: earn_both)
  tab.set_reduced_motion(true)
  played = moves_played(tab)
  (button, is_top) = each((".still", true), (".still", false), (".offer-figs", false))
  if button != ".still" {
    tab.press("g")
    wait(500ms)
  }

  if is_top { tab.hover(css(button)) }
  height = tab.bounding_box(css(button)).height
  tab.point_at(css(button), 40.0, if is_top { 1.0 } else { height - 1.0 })
  tab.pointer_down()
  tab.pointer_up()
  expect moves_played(tab) == played + 1
}
