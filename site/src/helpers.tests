import test_tabs { BoundingBox, BrowserTab, css, open_blank_tab, wait }
import ./editions { Edition }

// With `steal`, this seed gives the drumstick, the liver and the hide: 21 food and 9 weight. If
// the scavenger then keeps still once, she sleeps through the escape.
pub const lucky_seed = 3

// With `steal`, this one takes her from deep sleep to awake in three turns.
pub const unlucky_seed = 2

// With this one, the first night's cravings are the egg and the steak. A draw from the ferns and
// one from her jaws give the egg and the liver, and she sleeps through the escape.
pub const egg_seed = 173

// With this one, `earn_both` carries both of the first night's cravings home.
pub const tricks_seed = 10282

pub const usual_save = `{"edition":"third","seed":10282}`

// Moves are written as the keys that make them, with spaces between, whether they're to be pressed
// or saved. A slash stands for Next night, and "g:liver" for snatching the liver.

// With `tricks_seed`, these earn one trick of each kind, and begin the second night.
pub const earn_both = "1 2 h h /"

// These go on to the first of three steps home, with both tricks still held.
pub const set_off_with_tricks = "{earn_both} 3 3 s h"

// With many seeds, these earn a lullaby and begin the next night.
pub const earn_lullaby = "1 h /"

// With seed 216, one more step home ends this season of the second edition, with 250 food.
pub const a_step_from_250 = """
  3 1 3 2 3 3 2 3 h h h h h h h /
  3 3 3 3 3 3 2 h h h h h h h /
  3 3 3 3 s 1 2 3 s 2 h h h h h h h /
  3 s 3 1 /
  2 2 3 1 s s 3 1 1 h h h h h
  """

// This also takes keys that aren't moves, such as m and tab.
pub fn press_all(tab: BrowserTab, keys: Str) {
  for key in keys.words() {
    if key == "/" {
      next_night(tab)
    } else if key.strip_prefix("g:") is some(card) {
      tab.press("g")
      wait(1s)
      tab.click(css(".offer-{card}"))
    } else {
      tab.press(key)
    }
  }
}

// Saves are spelled out here, so that a change to how the game writes one can't change the tests'.
fn choice_text(move: Str) -> Text {
  if move.strip_prefix("g:") is some(card) { return "\{\"play\":\{\"snatch\":\"{card}\"}}" }
  match move {
    "1" => `{"play":{"draw":"ferns"}}`
    "2" => `{"play":{"draw":"carcass"}}`
    "3" => `{"play":{"draw":"jaws"}}`
    "s" => `{"play":"keep_still"}`
    "h" => `{"play":"step"}`
    "l" => `{"play":"lullaby"}`
    "/" => `"next_night"`
    else => panic("a save can only hold moves")
  }
}

pub fn choices_text(moves: Str) -> Text { "[{moves.words().list().map(choice_text).join(",")}]" }

// A test that calls this runs once for each edition, so a new one is covered as soon as it's added.
pub fn each_edition() -> Edition { Edition.all[each(0..Edition.all.size)] }

// A save of the first edition is as they were before there was a second, and doesn't name it.
pub fn save_text(edition: Edition, seed: Int, moves: Str = "", earlier_best: Int? = none) -> Text {
  var fields = if edition == :first { "" } else { "\"edition\":\"{edition.name}\"," }
  fields += "\"seed\":{seed}"
  if moves != "" { fields += ",\"choices\":{choices_text(moves)}" }
  if earlier_best is some(best) { fields += ",\"earlier_best\":{best}" }
  "\{{fields}}"
}

// Opens the page over this very text, such as an older version's save or a damaged one.
pub fn open_save(text: Str?, by_touch: Bool = false) -> BrowserTab {
  tab = open_blank_tab()
  if by_touch { tab.add_touch_screen() }
  tab.store(:local, "season", text)
  tab.visit("/")
  tab
}

// The edition has no default, so that each test says which rules it plays by.
pub fn open_season(
  edition: Edition,
  seed: Int,
  moves: Str = "",
  earlier_best: Int? = none,
  by_touch: Bool = false,
) -> BrowserTab {
  open_save(save_text(edition, seed, moves: moves, earlier_best: earlier_best), by_touch: by_touch)
}

pub fn steal(tab: BrowserTab) {
  for pile in ["her jaws", "her jaws", "the carcass"] { tab.click("Draw from {pile}") }
}

pub fn get_home(tab: BrowserTab) {
  tab.click("Keep still")
  for _ in 0..3 { tab.click("Creep home") }
}

// What the nest holds once the lucky seed's first haul is home. None of it is craved.
pub fn lucky_larder(edition: Edition) -> Text {
  "21 of {if edition == :first { 200 } else { 250 }} food"
}

pub fn next_night(tab: BrowserTab) {
  wait(1s)
  tab.click("Next night")
}

pub fn skip_night(tab: BrowserTab) {
  tab.click("Creep home")
  next_night(tab)
}

pub fn see_season(tab: BrowserTab) {
  wait(1s)
  tab.click("See your season")
}

pub fn skip_to_finale(tab: BrowserTab) {
  while not tab.has_text(css(".scene h2"), "Night 5") { skip_night(tab) }
  tab.click("Creep home")
  see_season(tab)
}

pub fn text_of(tab: BrowserTab, selector: Str) -> Text { tab.texts(css(selector)).join(" | ") }

// The news of a lost save, which is empty if there's none.
pub fn notice(tab: BrowserTab) -> Text { text_of(tab, ".lost-save p") }

// The selector for a turn in the chart, whose first child is its line. The arrival is turn 0.
pub fn column(turn: Int) -> Text { ".turn:nth-child({turn + 2})" }

// These are the ends of each range of widths in which a raid is laid out differently.
pub const layout_widths = [320, 560, 561, 960, 961, 1120, 1121, 1559, 1560, 2560]

pub fn holds(frame: BoundingBox, part: BoundingBox) -> Bool {
  frame.x <= part.x
    and part.x + part.width <= frame.x + frame.width
    and frame.y <= part.y
    and part.y + part.height <= frame.y + frame.height
}
