// The season that's being played: it's rebuilt from the save, and each choice is added to that.
import ./preferences
import ./raid { Move }
import ./save
import ./season { Choice }
import ./speaker
import ./tones { tones_between }

pub live current = season.replay(save.value.edition, save.value.seed, save.value.choices)
pub live tonight = @current.tonight

// This changes just when another night or another season begins.
pub live raid_key = (save.value.seed, @tonight.night)

// A choice that the rules refuse is neither saved nor heard.
fn choose(choice: Choice) {
  var trial = copy @current
  if not trial.choose(choice) { return }
  heard = tones_between(@tonight, trial.tonight)
  var next = copy save.value
  next.choices.push(choice)
  if save.replace_with(next) and preferences.has_sound { speaker.play(heard) }
}

pub fn play(move: Move) { choose(:play(move)) }

pub fn begin_next_night() { choose(:next_night) }
