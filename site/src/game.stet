// The season that's being played. The saved choices are the only copy of it, so a reload or a
// second tab always shows the same game.
import json { Json }
import storage
import ./editions { Edition, latest_edition }
import ./preferences
import ./raid { Move }
import ./record { Record, Score, higher }
import ./season { Choice }
import ./speaker
import ./tones { tones_between }

// What took the place of a save that couldn't be read.
pub type Replacement = new_season | open_season
pub Replacement is Json

// A save from before there were editions doesn't name one. `replacement` stays until the player has
// dismissed the news of it.
data SavedSeason {
  edition: Edition = :first,
  seed: Int,
  choices: List<Choice> = [],
  earlier_best: Int? = none,
  replacement: Replacement? = none,
}

SavedSeason is Json

fn fresh_season() -> SavedSeason {
  SavedSeason { edition: latest_edition, seed: Random.below(1_000_000_000) }
}

var first_season = fresh_season()
live saved = storage.slot("season", @first_season)
live kept = storage.slot("record", Record {})

// The arrival is rolled before any move, so its seed can't wait for one to be saved.
task save_first_season {
  if @saved.found is not none { return }

  // A slot won't save its own default over damaged text, so this can't be `first_season`.
  var first = SavedSeason { ..fresh_season(), earlier_best: @earlier_best }
  if @saved.is_unreadable { first.replacement = :new_season }
  @saved.set(first)
}

pub live current = season.replay(@saved.value.edition, @saved.value.seed, @saved.value.choices)
pub live tonight = @current.tonight

// This changes just when another night or another season begins.
pub live raid_key = (@saved.value.seed, @tonight.night)

pub live replacement = @saved.value.replacement

live score = if @current.is_over() {
  some(Score { seed: @saved.value.seed, food: @current.food() })
} else {
  none
}

// The most food that an earlier, finished season brought home.
pub live earlier_best = higher(@saved.value.earlier_best, @kept.value.best_besides(@score))

task keep_record {
  restart on @saved.value

  best = @saved.value.earlier_best
  finished = @score
  if best is not none or finished is not none { @kept.change(it => it.note(best, finished)) }
}

// What's pressed is meant for the season on the screen. If another tab has saved since, this only
// catches up with that, and returns false.
fn save(next: SavedSeason) -> Bool {
  shown = copy @saved.value
  @saved.read_again()
  was_unreadable = @saved.is_unreadable
  is_current = @saved.change(it => {
    if it != shown { return false }
    it = copy next
    true
  })

  // An open page saves its season over text that it can't read, which may be a later version's.
  if was_unreadable and not @saved.is_unreadable {
    @saved.change(it => it.replacement = :open_season)
  }

  is_current
}

// A choice that the rules refuse is neither saved nor heard.
fn choose(choice: Choice) {
  var trial = copy @current
  if not trial.choose(choice) { return }
  heard = tones_between(@tonight, trial.tonight)
  var next = copy @saved.value
  next.choices.push(choice)
  if save(next) and preferences.has_sound { speaker.play(heard) }
}

pub fn play(move: Move) { choose(:play(move)) }

pub fn begin_next_night() { choose(:next_night) }

pub fn begin_season() {
  best = higher(@earlier_best, @score?.food)
  _ = save(SavedSeason { ..fresh_season(), earlier_best: best, replacement: @replacement })
}

pub fn dismiss_replacement() { _ = save(SavedSeason { ..@saved.value, replacement: none }) }
