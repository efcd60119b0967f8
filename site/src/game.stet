// The season that's being played. The saved choices are the only copy of it, so a reload or a
// second tab always shows the same game.
import json { Json }
import storage
import ./editions { Edition, latest_edition }
import ./preferences
import ./raid { Move }
import ./season { Choice }
import ./speaker
import ./tones { tones_between }

// A save from before there were editions doesn't name one.
data SavedSeason {
  edition: Edition = :first,
  seed: Int,
  choices: List<Choice> = [],
  earlier_best: Int? = none,
}

SavedSeason is Json

fn fresh_season() -> SavedSeason {
  SavedSeason { edition: latest_edition, seed: Random.below(1_000_000_000) }
}

var first_season = fresh_season()
live saved = storage.slot("season", @first_season)

// The arrival is rolled before any move, so its seed can't wait for one to be saved.
task save_first_season {
  // A slot won't save its own default over damaged text, so this can't be `first_season`.
  if @saved.found is none { @saved.set(fresh_season()) }
}

pub live current = season.replay(@saved.value.edition, @saved.value.seed, @saved.value.choices)
pub live tonight = @current.tonight

// The most food that an earlier, finished season brought home.
pub live earlier_best = @saved.value.earlier_best

// What's pressed is meant for the season on the screen. If another tab has saved since, this only
// catches up with that, and returns false.
fn save(next: SavedSeason) -> Bool {
  shown = copy @saved.value
  @saved.change(it => {
    if it != shown { return false }
    it = copy next
    true
  })
}

// A choice that the rules refuse is neither saved nor heard.
fn choose(choice: Choice) {
  var trial = copy @current
  if not trial.choose(choice) { return }
  heard = tones_between(@tonight, trial.tonight)
  var next = copy @saved.value
  next.choices.push(choice)
  if save(next) and preferences.has_sound { speaker.play(heard) }
}

pub fn play(move: Move) { choose(:play(move)) }

pub fn begin_next_night() { choose(:next_night) }

pub fn begin_season() {
  var next = SavedSeason { ..fresh_season(), earlier_best: @earlier_best }
  if @current.is_over() {
    next.earlier_best = max(@current.food(), @earlier_best else 0)
  }

  _ = save(next)
}
