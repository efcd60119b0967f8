import test_tabs { BrowserTab, css }
import ./editions { latest_edition }
import ./helpers {
  earn_both, earn_lullaby, holds, layout_widths, lucky_seed, open_season, press_all, tricks_seed,
}

with test_tabs

test "with a big haul, the way home is in view and nothing sticks out" {
  set_time_limit(120s)
  (width, height) = each((390, 800), (1366, 660), (1280, 800))
  tab = open_season(:first, 15)
  tab.resize(width, height)
  press_all(tab, "2 2 2 1 1 1 1 1 1")
  expect tab.count(css(".find")) == 9
  button = tab.bounding_box("Creep home")
  expect button.y + button.height <= F64(height)
  expect not tab.overflows_horizontally(css("html"))
  for _ in 0..7 { tab.press("h") }
  expect tab.is_visible("How she really slept") and not tab.overflows_horizontally(css("html"))
}

test "with cravings and tricks, a laptop needs no scrolling, and a phone shows the way home" {
  set_time_limit(120s)
  (width, height) = each((390, 800), (1366, 660), (1280, 800))
  tab = open_season(latest_edition, tricks_seed, moves: earn_both)
  tab.resize(width, height)
  for keys in ["3 3 l", "g tab enter", "h", "h h"] {
    button = tab.bounding_box("Creep home")
    expect button.y + button.height <= F64(height)
    expect width == 390 or tab.bounding_box(css(".game")).height <= F64(height)
    press_all(tab, keys)
    expect not tab.overflows_horizontally(css("html"))
  }

  expect tab.is_visible("How she really slept")
  expect width != 1280 or tab.bounding_box(css(".game")).height <= 800.0
}

test "on the narrowest phone, both risks fit in Creep home" {
  tab = open_season(latest_edition, tricks_seed, moves: earn_both)
  tab.resize(320, 640)
  press_all(tab, "3 3 h")
  expect tab.count(css(".escape .risk")) == 2 and not tab.overflows_horizontally(css(".escape"))
  expect not tab.overflows_horizontally(css("html"))
}

fn expect_inside(tab: BrowserTab, frame: Str, parts: [Text]) {
  around = tab.bounding_box(css(frame))
  for part in parts {
    expect holds(around, tab.bounding_box(css("{frame} {part}")))
  }
}

test "a hummed step's marks stay in its turn, and its sentences move nothing" {
  set_time_limit(120s)
  (width, height) = each((320, 640), (390, 800), (1201, 800), (1280, 800))
  tab = open_season(latest_edition, 5204, moves: "{earn_lullaby} ".repeat(2))
  tab.resize(width, height)
  press_all(tab, "3 s 3 s 3 " + "s ".repeat(7) + "h")
  top = tab.bounding_box("Lullaby").y
  tab.press("l")
  expect tab.bounding_box("Lullaby").y == top
  expect_inside(tab, ".past:has(.tune)", [".tune", ".dots i"])

  tab.press("h")
  expect_inside(tab, ".turn:has(.tune)", [".tune", ".dots i"])
  panel = tab.bounding_box(css(".review")).height
  tab.hover(css(".turn:has(.tune)"))
  expect tab.has_text(css(".detail"), "humming")
    and tab.bounding_box(css(".review")).height == panel
}

test "the cravings' names don't cover her snores" {
  set_time_limit(120s)
  tab = open_season(latest_edition, tricks_seed, moves: earn_both)
  for width in [561, 700, 961, 1280] {
    tab.resize(width, 700)
    names = tab.bounding_box(css(".scene .cravings"))
    expect names.x + names.width <= tab.bounding_box(css(".marks")).x
  }
}

test "on an upright tablet, her claws can be seen to flex" {
  tab = open_season(:first, lucky_seed)
  tab.resize(1024, 1366)
  expect tab.attribute(css(".tyrant"), "data-sign") == "claws"
  expect_inside(tab, ".scene > svg", [".arm"])
}

test "at any size of window, each part of her that gives a sign is in the picture" {
  set_time_limit(120s)
  tab = open_season(:first, lucky_seed)
  is_over = each(false, true)
  if is_over { tab.click("Creep home") }
  for width in layout_widths {
    for height in [400, 770, 771, 930, 1400] {
      tab.resize(width, height)
      expect_inside(tab, ".scene > svg", [".skull", ".arm", ".tail-tip", ".marks"])
    }
  }
}
