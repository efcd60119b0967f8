// The season's save. It's the only copy of the season that's being played, so a reload or a second
// tab always shows the same game. Only this file writes it.
import json { Json }
import storage
import ./editions { Edition, latest_edition }
import ./season { Choice }

// What took the place of a save that couldn't be read.
pub type Replacement = new_season | open_season
pub Replacement is Json

pub data SavedSeason {
  // A save from before there were editions doesn't name one.
  edition: Edition = :first,
  seed: Int,
  choices: List<Choice> = [],

  // The best score as this season began. best_score.stet says why the record has it too.
  earlier_best: Int? = none,

  // This is the news of a lost save, and stays until the player has dismissed it.
  replacement: Replacement? = none,
}

pub SavedSeason is Json

pub fn fresh_season() -> SavedSeason {
  SavedSeason { edition: latest_edition, seed: Random.below(1_000_000_000) }
}

// This is shown while there's no save: until `begin_if_missing` has made one, and if it's erased
// under an open page, whose next move then saves this.
var stand_in = fresh_season()
live slot = storage.slot("season", @stand_in)

pub live value = @slot.value

// Saves a new season unless one can be read. If there was text that couldn't be, it has the news.
pub fn begin_if_missing(earlier_best: Int?) {
  if @slot.found is not none { return }

  // A slot won't save its own default over damaged text, so this can't be `stand_in`.
  var first = SavedSeason { ..fresh_season(), earlier_best }
  if @slot.is_unreadable { first.replacement = :new_season }
  @slot.set(first)
}

// What's pressed is meant for the season on the screen. If another tab has saved since, this only
// catches up with that, and returns false.
pub fn replace_with(next: SavedSeason) -> Bool {
  shown = copy @value
  telling_of_any_loss(() => @slot.change(it => {
    if it != shown { return false }
    it = copy next
    true
  }))
}

// An open page writes over text that it can't read, which may be a later version's save. The news
// takes a second write, since nothing is lost if the first fails, as it does with storage full.
fn telling_of_any_loss(write: fn() -> Bool) -> Bool {
  @slot.read_again()
  was_unreadable = @slot.is_unreadable
  answer = write()
  if was_unreadable and not @slot.is_unreadable {
    @slot.change(it => it.replacement = :open_season)
  }

  answer
}
