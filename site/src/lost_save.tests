import test_tabs { BrowserTab, css }
import ./helpers { open_save, skip_to_finale, text_of }

with test_tabs

const usual_save = `{"edition":"third","seed":10282}`
const save_with_best = `{"edition":"third","seed":10282,"earlier_best":300}`
const begun_anew = "Your saved season couldn't be read, so a new one has begun."

type Damage = cut_short | later_edition

fn damage(tab: BrowserTab, kind: Damage, is_heard: Bool = true) -> Text {
  text = tab.stored(:local, "season") else panic("a season is saved")
  damaged = match kind {
    :cut_short => text.first_bytes(text.size - 10)
    :later_edition => text.replace("third", "fourth")
  }

  tab.store(:local, "season", damaged, is_heard: is_heard)
  damaged
}

fn notice(tab: BrowserTab) -> Text { text_of(tab, ".lost-save p") }

test "a save that can't be read is told of until that's dismissed, and the best score is kept" {
  set_time_limit(120s)
  tab = open_save(save_with_best)
  damaged = damage(tab, each(Damage.cut_short, Damage.later_edition))
  for _ in 0..2 {
    tab.reload()
    expect text_of(tab, ".larder, .scene h2") == "0 of 250 food | Night 1 of 5 · Full moon"
    expect notice(tab) == begun_anew
  }

  tab.click("Dismiss")
  expect notice(tab) == ""
  tab.reload()
  expect notice(tab) == "" and tab.stored(:local, "season.unread") == damaged
  skip_to_finale(tab)
  expect text_of(tab, ".score") == "You brought home 0 food. Your best is 300."
}

test "a first visit, and a save that can be read, have no such message" {
  tab = open_save(if each(false, true) { usual_save } else { none })
  expect notice(tab) == ""
  tab.reload()
  expect notice(tab) == ""
}

test "text that was already damaged is told of and kept, and no best is guessed from it" {
  set_time_limit(120s)
  text = each("scribbles", `{"earlier_best":300,"se`, save_with_best.replace("third", "fourth"))
  tab = open_save(text)
  expect notice(tab) == begun_anew and tab.stored(:local, "season.unread") == text
  skip_to_finale(tab)
  expect text_of(tab, ".score") == "You brought home 0 food."
}
