import test_tabs { BrowserTab, css }
import ./helpers { lucky_seed, open_season, skip_night, text_of }
import ./nights { Night }
import ./season { Season }

with test_tabs

// Counts the dots under each card that's left in the pile.
fn noises_shown(tab: BrowserTab, pile: Pile) -> List<Int> {
  cards = List.filled_by(6, i => ".pile-{pile.name} .contents > :nth-child({i + 1}):not(.taken)")
  cards.filter(card => tab.count(css(card)) > 0).map(card => tab.count(css("{card} .dots i")))
}

test "a pile shows the noise of each card that's left" {
  tab = open_season(:first, lucky_seed)
  expect noises_shown(tab, :jaws) == [2, 3, 3, 3, 4, 4]
  tab.click("Draw from her jaws")
  expect noises_shown(tab, :jaws) == [2, 3, 3, 3, 4]
}

test "on each night, the piles show and tell every noise that their risks go by" {
  set_time_limit(120s)
  night = Night.all[each(0..5)]
  tab = open_season(:first, lucky_seed)
  var model = Season(:first, lucky_seed)
  for _ in 1..night.number() {
    skip_night(tab)
    expect model.choose(:play(:step)) and model.choose(:next_night)
  }

  // A first draw can't wake her.
  drawn = Pile.all[each(0..3)]
  tab.click("Draw from {drawn.label.lower_ascii()}")
  expect model.choose(:play(:draw(drawn)))
  for pile in Pile.all {
    noises = model.tonight.possible_noises(:draw(pile)).map(noise => Int(noise))
    expect noises_shown(tab, pile) == noises
    expect text_of(tab, "#about-{pile.name} .sr-only")
      == "Noises left: {noises.map(noise => "{noise}").join(", ")}."
  }
}
