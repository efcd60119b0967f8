import test_tabs { css }
import ./editions { Edition }
import ./helpers { lucky_seed, open_season, text_of }

with test_tabs

test "the help gives the odds for each noise, and no key plays a move behind it" {
  tab = open_season(:first, lucky_seed)
  tab.click("How to play")
  expect tab.texts(css(".help td")).chunks(4).map(cells => cells.join(", ")) == [
    "0, ↑5%, ↑5% ↓40%, ↓65%",
    "1, ↑15%, ↑15% ↓20%, ↑25% ↓20%",
    "2, ↑25%, ↑25% ↓10%, ↑50% ↓10%",
    "3, ↑40%, ↑40% ↓5%, ↑70% ↓5%",
    "4, ↑60%, ↑60%, ↑90%",
  ]
  tab.press("3")
  tab.click("Close")
  expect text_of(tab, ".clock b") == "Dawn in 16 turns"
}

test "the help explains each kind of tooltip that the keyboard can't reach" {
  tab = open_season(:first, lucky_seed)
  tips = [".past .clue", ".needed", ".still .risk", ".escape .risk:last-child"].map(
    mark => tab.attribute(css(mark), "data-tip") else panic("each has a tooltip")
  )

  // A button shows its tooltip when it has the focus. No other kind may be added unexplained.
  others = css("[data-tip]:not(button, .clue, .needed, .risk)")
  expect tab.count(others) == 0
  tab.click("Creep home")
  expect tab.count(others) == 0

  tab.press_in("How to play", "enter")
  expect tab.has_text(css(".help"), "The chance that this turn wakes her")
  expect tips.filter(tip => not tab.texts(css(".legend dd")).any(text => text.contains(tip))) == []
}

test "the help explains cravings, tricks and their keys, and says if this season has none" {
  is_older = each(false, true)
  tab = open_season(if is_older { :first } else { latest_edition }, lucky_seed)
  tab.click("How to play")
  expect tab.has_text(css(".help"), "each chick needs {if is_older { 40 } else { 50 }} food")
  expect tab.has_text(css(".help"), "keeps its old rules") == is_older
  expect tab.has_text(css(".extras"), "worth 12 extra food")
  expect text_of(tab, ".extras b")
    == "Dig for cravings. | Earn tricks. | Sing a lullaby | Hum on the way home. | Snatch"
  expect text_of(tab, ".help kbd kbd") == "1 | 2 | 3 | S | H | L | G | M"
}

test "the help explains hummed steps, and says if this season's lullabies are never steps" {
  edition = each(Edition.first, Edition.second, Edition.third)
  tab = open_season(edition, lucky_seed)
  tab.click("How to play")
  expect tab.has_text(css(".extras"), "Once you've set off, a lullaby is also a step")
  expect tab.has_text(
    css(".legend"),
    "Lullaby and noise 1, drool. A note with a dot is a hummed step.",
  )
  for text in ["its lullabies are never steps", "Your next season will have hummed steps"] {
    expect tab.has_text(css(".extras"), text) == (edition != :third)
  }

  expect tab.has_text(css(".extras"), "needs a turn to spare") == (edition == :second)
}
