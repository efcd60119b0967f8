import json
import test_tabs { BrowserTab, css, open_blank_tab, wait }
import ./editions { Edition, latest_edition }
import ./raid { Move }
import ./season { Choice }

// With `steal`, this seed gives the drumstick, the liver and the hide: 21 food and 9 weight. If
// the scavenger then keeps still once, she sleeps through the escape.
pub const lucky_seed = 3

// With `steal`, this one takes her from deep sleep to awake in three turns.
pub const unlucky_seed = 2

// With this one, the first night's cravings are the egg and the steak. A draw from the ferns and
// one from her jaws give the egg and the liver, and she sleeps through the escape.
pub const egg_seed = 173

// A test that calls this runs once for each edition, so a new one is covered as soon as it's added.
pub fn each_edition() -> Edition { Edition.all[each(0..Edition.all.size)] }

// A save of the first edition is as they were before cravings, and doesn't name it.
pub fn save_text(edition: Edition, fields: Str) -> Text {
  if edition == :first { "\{{fields}}" } else { "\{\"edition\":\"{edition.name}\",{fields}}" }
}

table move_for(key: Char) -> Move {
  '1'  => :draw(:ferns)
  '2'  => :draw(:carcass)
  '3'  => :draw(:jaws)
  's'  => :keep_still
  else => :step
}

// `nights` has the keys that were pressed, with a space between nights.
pub fn played_save(fields: Str, nights: Str) -> Text {
  var choices = List<Choice>()
  for key in nights.chars {
    choices.push(if key == ' ' { :next_night } else { :play(move_for(key)) })
  }

  "\{{fields},\"choices\":{json.encode(choices)}}"
}

pub fn open_save(text: Str?) -> BrowserTab {
  tab = open_blank_tab()
  tab.store(:local, "season", text)
  tab.visit("/")
  tab
}

pub fn open_season(seed: Int, edition: Edition = :first) -> BrowserTab {
  open_save(save_text(edition, "\"seed\": {seed}"))
}

// This season has the rules that a new player gets, unless another edition is named.
pub fn open_with_cravings(
  seed: Int,
  choices: List<Choice> = [],
  by_touch: Bool = false,
  edition: Edition = latest_edition,
) -> BrowserTab {
  tab = open_blank_tab()
  if by_touch { tab.add_touch_screen() }
  saved = save_text(edition, "\"seed\":{seed},\"choices\":{json.encode(choices)}")
  tab.store(:local, "season", saved)
  tab.visit("/")
  tab
}

// With this seed, these choices carry both of the first night's cravings home, for 1 trick of each
// kind, and begin the second night.
pub const tricks_seed = 10282

pub const earn_both: List<Choice> = [
  :play(:draw(:ferns)),
  :play(:draw(:carcass)),
  :play(:step),
  :play(:step),
  :next_night,
]

// With `tricks_seed`, these go on to the first of three steps home, with both tricks still held.
pub const set_off_with_tricks: List<Choice> =
  earn_both + [:play(:draw(:jaws)), :play(:draw(:jaws)), :play(:keep_still), :play(:step)]

// With many seeds, these choices earn a lullaby and begin the next night.
pub const earn_lullaby: List<Choice> = [:play(:draw(:ferns)), :play(:step), :next_night]

pub fn press_all(tab: BrowserTab, keys: Str) {
  for key in keys.words() { tab.press(key) }
}

pub fn steal(tab: BrowserTab) {
  for pile in ["her jaws", "her jaws", "the carcass"] { tab.click("Draw from {pile}") }
}

pub fn get_home(tab: BrowserTab) {
  tab.click("Keep still")
  for _ in 0..3 { tab.click("Creep home") }
}

pub fn next_night(tab: BrowserTab) {
  wait(1s)
  tab.click("Next night")
}

pub fn skip_night(tab: BrowserTab) {
  tab.click("Creep home")
  next_night(tab)
}

pub fn skip_to_finale(tab: BrowserTab) {
  while not tab.has_text(css(".scene h2"), "Night 5") { skip_night(tab) }
  tab.click("Creep home")
  wait(1s)
  tab.click("See your season")
}

pub fn text_of(tab: BrowserTab, selector: Str) -> Text { tab.texts(css(selector)).join(" | ") }
