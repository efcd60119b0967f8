// Keeps the best score, which is stored in two places. The record has a slot of its own, so it
// outlives a save that's lost. Each save also has the best as its season began, since that's the
// only place where older versions of the page keep it, and since it mends a record that's lost.
import storage
import ./game
import ./record { Record, Score, higher }
import ./save

live stored_record = storage.slot("record", Record {})

// A season has no score until it's over.
live score = if game.current.is_over() {
  some(Score { seed: save.value.seed, food: game.current.food() })
} else {
  none
}

// The most food that any other season brought home, which the finale compares this one with.
pub live to_beat = higher(save.value.earlier_best, @stored_record.value.best_besides(@score))

// The same, but counting this season if it's over.
pub live so_far = higher(@to_beat, @score?.food)

task keep_record {
  restart on save.value

  earlier_best = save.value.earlier_best
  finished = @score
  if earlier_best is not none or finished is not none {
    @stored_record.change(it => it.note(earlier_best, finished))
  }
}
