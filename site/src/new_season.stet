// Beginning a season. It takes over the best score, and any news that hasn't been dismissed.
import ./best_score
import ./save { SavedSeason, fresh_season }

// The arrival is rolled before any move, so its seed can't wait for one to be saved.
task begin_as_page_opens { save.begin_if_missing(best_score.so_far) }

pub fn begin() {
  _ = save.replace_with(SavedSeason {
    ..fresh_season(),
    earlier_best: best_score.so_far,
    replacement: save.value.replacement,
  })
}
