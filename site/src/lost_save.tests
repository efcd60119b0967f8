// Saves that are erased or can't be read, and the news of them.
import random
import test_tabs { BrowserTab, css, open_tab }
import ./helpers {
  a_step_from_250, each_edition, lucky_seed, notice, open_save, open_season, save_text, see_season,
  skip_to_finale, steal, text_of, usual_save,
}

with test_tabs

const save_with_best = `{"edition":"third","seed":10282,"earlier_best":300}`
const begun_anew = "Your saved season couldn't be read, so a new one has begun."

type Damage = cut_short | later_edition

fn damage(tab: BrowserTab, kind: Damage, is_heard: Bool = true) -> Text {
  text = tab.stored(:local, "season") else panic("a season is saved")
  damaged = match kind {
    :cut_short => text.first_bytes(text.size - 10)
    :later_edition => text.replace("second", "fourth").replace("third", "fourth")
  }

  tab.store(:local, "season", damaged, is_heard: is_heard)
  damaged
}

test "a save that can't be read is told of until that's dismissed, and the best score is kept" {
  set_time_limit(120s)
  tab = open_save(save_with_best)
  damaged = damage(tab, each(Damage.cut_short, Damage.later_edition))
  for _ in 0..2 {
    tab.reload()
    expect text_of(tab, ".larder, .scene h2") == "0 of 250 food | Night 1 of 5 · Full moon"
    expect notice(tab) == begun_anew
  }

  tab.click("Dismiss")
  expect notice(tab) == ""
  tab.reload()
  expect notice(tab) == "" and tab.stored(:local, "season.unread") == damaged
  skip_to_finale(tab)
  expect text_of(tab, ".score") == "You brought home 0 food. Your best is 300."
}

test "a first visit, and a save that can be read, have no such message" {
  tab = open_save(if each(false, true) { usual_save } else { none })
  expect notice(tab) == ""
  tab.reload()
  expect notice(tab) == ""
}

test "text that was already damaged is told of and kept, and no best is guessed from it" {
  set_time_limit(120s)
  text = each("scribbles", `{"earlier_best":300,"se`, save_with_best.replace("third", "fourth"))
  tab = open_save(text)
  expect notice(tab) == begun_anew and tab.stored(:local, "season.unread") == text
  skip_to_finale(tab)
  expect text_of(tab, ".score") == "You brought home 0 food."
}

test "the message lasts through a move and a new season, until it's dismissed" {
  tab = open_save(`{"edition":"third","seed":10282,"replacement":"open_season"}`)
  message = "Your saved season couldn't be read, so this one has taken its place."
  expect notice(tab) == message
  tab.press("1")
  expect text_of(tab, ".find .name") == "Snail"
  for press in ["New season", "Start over"] { tab.click(press) }
  expect notice(tab) == message and tab.count(css(".find")) == 0
  tab.click("Dismiss")
  tab.reload()
  expect notice(tab) == ""
}

test "under each edition, damaged text is kept, and the season in its place can be played" {
  tab = open_season(each_edition(), lucky_seed)
  tab.store(:local, "season", "scribbles")
  tab.reload()
  tab.click("Draw from the ferns")
  expect tab.count(css(".find")) == 1
  expect tab.stored(:local, "season.unread") == "scribbles"
}

test "a raid can go on if the save is erased or damaged while the page is open" {
  tab = open_season(each_edition(), lucky_seed)
  steal(tab)

  // An open page keeps its season over damaged text, but starts afresh if the save is erased.
  is_erased = each(false, true)
  tab.store(:local, "season", if is_erased { none } else { "scribbles" })
  tab.click("Draw from the ferns")
  tab.reload()
  expect tab.count(css(".find")) == (if is_erased { 1 } else { 4 })
}

type Step =
  | move
  | start_over
  | reload
  | dismiss
  | change_tabs
  | erase
  | spoil(Damage, is_heard: Bool)

// Takes the steps in two tabs, beside what the player would remember: their best, and whether they
// have lost a save that they haven't yet dismissed the news of.
fn expect_nothing_lost_in_silence(earlier_best: Int, steps: [Step]) {
  first = open_season(:second, 216, moves: a_step_from_250, earlier_best: earlier_best)
  tabs = [first, open_tab("/")]
  var best = earlier_best, has_news = false, front = 0
  var unread: Text? = none
  for step in steps {
    tab = tabs[front]
    match step {
      :move => tab.press("h")
      :start_over => {
        tab.click("New season")
        if tab.is_visible("Start over") { tab.click("Start over") }
      }
      :reload => tab.reload()
      :dismiss => if has_news {
        tab.click("Dismiss")
        has_news = false
      }
      :change_tabs => front = 1 - front
      :erase => {
        tab.store(:local, "season", none)
        (unread, has_news) = (none, false)
      }
      :spoil(kind, is_heard) => if unread is none and tab.stored(:local, "season") is not none {
        unread = damage(tab, kind, is_heard: is_heard)
      }
    }

    if unread is some(text) and tab.stored(:local, "season") != text {
      kept = tab.stored_keys(:local).filter(key => key.starts_with("season.unread"))
      expect kept.any(key => tab.stored(:local, key) == text)
      (unread, has_news) = (none, true)
    }

    if text_of(tab, ".larder") == "250 of 250 food" { best = max(best, 250) }
    for open in tabs { expect notice(open).contains("couldn't be read") == has_news }
  }

  // This save knows of no best, so the page has to have kept it somewhere else.
  first.store(:local, "season", save_text(:third, 4, moves: "h / h / h / h / h"))
  first.reload()
  see_season(first)
  expect text_of(first, ".score") == "You brought home 0 food. Your best is {best}."
}

// A run takes seconds, so these are a few long ones, and not hundreds of generated ones.
test "whatever befalls a save, the player is told and keeps their best" {
  set_time_limit(120s)
  seed = each(0..6)
  var dice = random.new(seed)
  var steps: List<Step> = [Step.move, :start_over, :reload, :dismiss, :change_tabs].repeat(2)
  steps.push(:erase)
  for kind in Damage.all { steps += [:spoil(kind, true), :spoil(kind, false)] }
  dice.shuffle(edit steps)
  expect_nothing_lost_in_silence(if seed % 2 == 0 { 180 } else { 300 }, steps)
}

test "a season that has just set a record keeps it, and an open page tells of a save it replaces" {
  set_time_limit(120s)
  steps: List<Step> = each(
    [:move, :spoil(:cut_short, true), :reload, :start_over, :change_tabs, :dismiss],
    [:spoil(:later_edition, false), :move, :reload, :spoil(:cut_short, true), :dismiss, :dismiss],
    [:move, :erase, :move, :spoil(:later_edition, true), :change_tabs, :start_over],
  )
  expect_nothing_lost_in_silence(180, steps)
}

test "with storage full, the message can be dismissed, and a reload goes back to the last save" {
  tab = open_save(save_with_best)
  damaged = damage(tab, :cut_short)
  tab.set_storage_full(true)
  tab.reload()
  tab.press("1")
  expect notice(tab) == begun_anew
  tab.click(css(".lost-save button"))
  tab.press("1")
  expect notice(tab) == "" and tab.count(css(".find")) == 2
  tab.reload()
  expect notice(tab) == begun_anew and tab.stored(:local, "season") == damaged
}

test "the message covers nothing, and a laptop still needs no scrolling" {
  set_time_limit(120s)
  tab = open_save("scribbles")
  for (width, height) in [(320, 568), (844, 390), (961, 660), (1280, 800), (1366, 660)] {
    tab.resize(width, height)
    message = tab.bounding_box(css(".lost-save"))
    expect not tab.bounding_boxes(css("main, .progress, .tools")).any(box => box.overlaps(message))
    expect not tab.overflows_horizontally(css("html"))
    expect width < 961 or tab.bounding_box(css(".game")).height <= F64(height)
  }
}
