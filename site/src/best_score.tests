import test_tabs { open_blank_tab }
import ./helpers {
  earn_both, get_home, lucky_seed, next_night, notice, open_save, open_season, press_all, save_text,
  see_season, skip_to_finale, steal, text_of, tricks_seed, usual_save,
}

with test_tabs

test "the best is the highest that the save or the record knows of, season after season" {
  set_time_limit(120s)
  tab = open_blank_tab()
  tab.store(:local, "season", `{"edition":"third","seed":10282,"earlier_best":200}`)
  tab.store(:local, "record", `{"earlier":120,"latest":{"seed":5,"food":260}}`)
  tab.visit("/")
  for _ in 0..2 {
    skip_to_finale(tab)
    expect text_of(tab, ".score") == "You brought home 0 food. Your best is 260."
    tab.click("Play again")
  }
}

test "a season isn't compared with itself, and its score outlives an erased save" {
  set_time_limit(120s)
  tab = open_save(usual_save)
  press_all(tab, earn_both)
  skip_to_finale(tab)
  expect text_of(tab, ".score") == "You brought home 29 food."
  tab.reload()
  see_season(tab)
  expect text_of(tab, ".score") == "You brought home 29 food."

  tab.store(:local, "season", none, is_heard: false)
  tab.reload()
  expect notice(tab) == "" and text_of(tab, ".larder") == "0 of 250 food"
  skip_to_finale(tab)
  expect text_of(tab, ".score") == "You brought home 0 food. Your best is 29."
}

test "a record's best from before its latest season is read under the name that it's stored by" {
  set_time_limit(120s)
  tab = open_save(usual_save)
  tab.store(:local, "record", `{"earlier":270,"latest":{"seed":5,"food":260}}`)
  skip_to_finale(tab)
  expect text_of(tab, ".score") == "You brought home 0 food. Your best is 270."
}

test "a damaged record is mended from the season's save" {
  set_time_limit(120s)
  tab = open_season(:third, tricks_seed, earlier_best: 300)
  for key in ["record", "season"] {
    tab.store(:local, key, "scribbles")
    tab.reload()
  }

  skip_to_finale(tab)
  expect text_of(tab, ".score") == "You brought home 0 food. Your best is 300."
}

test "an abandoned season sets no record" {
  tab = open_season(:first, lucky_seed)
  steal(tab)
  get_home(tab)
  tab.click("New season")
  tab.click("Start over")
  skip_to_finale(tab)
  expect text_of(tab, ".score") == "You brought home 0 food."
}

test "a record has to be beaten, and not just matched" {
  (best, comment) = each((20, "That beats your best of 20!"), (21, "Your best is 21."))
  tab = open_season(:first, lucky_seed)
  tab.store(:local, "season", save_text(:first, lucky_seed, earlier_best: best))
  steal(tab)
  get_home(tab)
  next_night(tab)
  skip_to_finale(tab)
  expect text_of(tab, ".score") == "You brought home 21 food. {comment}"
}
