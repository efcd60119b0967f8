import test_tabs { css }
import ./helpers { lucky_seed, open_season, text_of }
import ./season

with test_tabs

test "the meter and the risks agree with Bayes' rule, worked out by hand" {
  // Noise 2 gives 75 to 25, and a claw flex weighs those by 5 and 30.
  tab = open_season(lucky_seed)
  expect text_of(tab, ".share") == "Deep sleep 33% | Dreaming 67% | Nearly awake 0%"

  // Noise 4 makes that 2 to 7 to 6, and drool weighs those by 30, 15 and 5.
  tab.click("Draw from her jaws")
  expect text_of(tab, ".share") == "Deep sleep 31% | Dreaming 54% | Nearly awake 15%"
  expect tab.attribute(css(".arc.nearly_awake"), "stroke-dasharray") == "15 100"
  expect tab.attribute(css(".arc.nearly_awake"), "stroke-dashoffset") == "-85"

  // If she's nearly awake, the piles wake her 33%, 53% and 70% of the time, and a step 25%.
  expect text_of(tab, ".risk") == "5% risk | 8% risk | 11% risk | 0% risk | 4% risk this step"
}

test "turning the meter off hides the risks too, and is remembered" {
  tab = open_season(lucky_seed)
  expect tab.count(css(".share, .arc, .risk")) == 11
  tab.click("Show the danger meter")
  tab.reload()
  expect tab.count(css(".share, .arc, .risk")) == 0
}

test "two raids with the same clues look the same, though she's in different stages" {
  expect season.replay(6, [:play(:step)]).tonight.true_stages()?.first() == :dreaming
  expect season.replay(10, [:play(:step)]).tonight.true_stages()?.first() == :deep
  dreaming = open_season(6).screen()
  expect open_season(10).screen() == dreaming
}
