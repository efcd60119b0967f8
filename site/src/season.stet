// Five raids in a row. A season follows from its edition of the rules, its seed and the player's
// choices, so those are all that has to be saved, and a reload can't reroll a turn.
import json { Json }
import ./cards { Card }
import ./cravings { cravings_for }
import ./dice { Luck, luck_for }
import ./editions { Edition }
import ./nights { Night }
import ./raid { Move, Outcome, Raid, after_move, times_used }
import ./tricks { Trick, Tricks }

pub type Choice = play(Move) | next_night
pub Choice is Json

pub type Season {
  pub readonly edition: Edition,
  seed: Int,
  earlier: List<Raid>,
  pub readonly tonight: Raid,
}
  // The nights come in order, and each raid is over before the next begins.
  claim Int(@tonight.night) == @earlier.size
  claim every i, past in @earlier { Int(past.night) == i and past.outcome() is not none }

  // Each night's cravings follow from the seed, whatever has been played.
  claim @tonight.cravings == cravings_for(@edition, @seed, @tonight.night)

  // Tonight began with just the tricks that earlier nights earned and didn't use.
  claim every trick: Trick {
    @tonight.tricks_at_dusk.count(trick)
      == @earlier.count(past => past.earns(trick))
        - @earlier.sum(past => times_used(past.turns, trick))
  }

  // Every night is played by the season's own rule for a lullaby on the way home.
  claim @tonight.has_hummed_steps == (@edition is not :first | :second)

  // A season from before there were cravings never has a trick.
  claim if @edition == :first { @tonight.tricks_at_dusk == Tricks {} }

fn begin_raid(edition: Edition, seed: Int, night: Night, tricks: Tricks) -> Raid {
  Raid(edition, night, cravings_for(edition, seed, night), tricks, luck_for(seed, night, 0))
}

pub fn Season.new(edition: Edition, seed: Int) -> Season {
  claim result.edition == edition and result.food() == 0

  Season { edition, seed, earlier: [], tonight: begin_raid(edition, seed, :moon, Tricks {}) }
}

// This holds at every point of a season, so each trick was earned before the night that it was
// used.
pub proof fn no_trick_is_unearned(season: Season, trick: Trick) {
  spec used = (season.earlier + [season.tonight]).sum(played => times_used(played.turns, trick))
  claim used <= season.earlier.count(past => past.earns(trick))
}

// Only proofs call this, but they don't go through if it's a spec function.
fn after_choice(take season: Season, choice: Choice) -> Season {
  _ = season.choose(choice)
  season
}

spec fn after_choices(edition: Edition, seed: Int, choices: [Choice]) -> Season {
  latest = choices.last() else return Season(edition, seed)
  after_choice(after_choices(edition, seed, choices[..choices.size - 1]), latest)
}

pub fn replay(edition: Edition, seed: Int, choices: [Choice]) -> Season {
  claim never panics

  // The page gets its season only from here, so each saved choice has to be made once, in order.
  claim identical(result, after_choices(edition, seed, choices))

  var season = Season(edition, seed)
  for i, choice in choices {
    invariant identical(season, after_choices(edition, seed, choices[..i]))

    _ = season.choose(choice)
  }

  season
}

// Whoever has set off with a lullaby can hum it, and it costs them neither the haul nor any time.
pub proof fn a_hummed_step_does_no_harm(season: Season, luck: Luck) {
  spec before = season.tonight

  require season.edition == :third,
    before.is_leaving(),
    not before.is_over(),
    before.held(:lullaby) > 0

  spec after = after_move(before, :lullaby, luck)
  claim after.outcome() == (if before.steps_left() == 1 { some(Outcome.home) } else { none })
  claim after.turns_left() == before.turns_left() - 1
  claim after.steps_left() == before.steps_left() - 1
  claim after.food_carried() == before.food_carried()

  // A last step may earn tricks, as any last step does.
  claim every trick: Trick {
    spent = if trick == :lullaby { 1 } else { 0 }
    after.held(trick) == before.held(trick) - spent + (if after.earns(trick) { 1 } else { 0 })
  }
}

// A season from before hummed steps never has one, on any of its nights.
pub proof fn older_lullabies_are_never_steps(season: Season, luck: Luck) {
  require season.edition is :first | :second
  claim after_move(season.tonight, :lullaby, luck).steps_left() == season.tonight.steps_left()
}

// Returns false if the choice is refused.
pub fn Season.choose(edit self, choice: Choice) -> Bool {
  claim never panics
  claim result == match choice {
    :play(move) => old @tonight.refusal(move) is none
    :next_night => old @tonight.outcome() is not none and old @tonight.night != :comet
  }

  claim if not result { identical(self, old self) }
  claim @edition == old @edition and @seed == old @seed

  // The move that was chosen is played once, with that turn's own dice.
  spec dice = luck_for(old @seed, old @tonight.night, old @tonight.turns.size)
  claim if choice is :play(move) {
    identical(@tonight, after_move(old @tonight, move, dice)) and identical(@earlier, old @earlier)
  }

  // Nothing but the tricks that are held is carried over into the next night's raid.
  claim if result and choice == :next_night {
    identical(@earlier, old @earlier + [old @tonight])
      and identical(
        @tonight,
        Raid(
          old @edition,
          @tonight.night,
          @tonight.cravings,
          @tonight.tricks_at_dusk,
          luck_for(@seed, @tonight.night, 0),
        ),
      )
  }

  claim if result and choice == :next_night {
    every trick: Trick { @tonight.held(trick) == old @tonight.held(trick) }
  }

  // The nest's food only changes on the step that finishes an escape, and then by what's carried.
  spec is_step =
    choice == :play(:step) or (choice == :play(:lullaby) and old @tonight.is_lullaby_a_step())
  claim if result and is_step and @tonight.outcome() == :home {
    @food() == old @food() + @tonight.food_carried()
  } else {
    @food() == old @food()
  }

  match choice {
    :play(move) => @tonight.play(move, luck_for(@seed, @tonight.night, @tonight.turns.size))
    :next_night => {
      night = @next_night() else return false
      if not @tonight.is_over() { return false }
      tricks = Tricks { lullabies: @tonight.held(:lullaby), snatches: @tonight.held(:snatch) }
      @earlier.push(@tonight)
      @tonight = begin_raid(@edition, @seed, night, tricks)
      true
    }
  }
}

pub fn Season.next_night(self) -> Night? { Night.all.get(Int(@tonight.night) + 1) }

pub fn Season.cravings_on(self, night: Night) -> List<Card> { cravings_for(@edition, @seed, night) }

pub fn Season.is_over(self) -> Bool { @tonight.is_over() and @next_night() is none }

pub fn Season.raids(self) -> List<Raid> { @earlier + [@tonight] }

pub fn Season.food(self) -> Int {
  claim result == (@earlier + [@tonight]).sum(played => played.food_banked())

  @earlier.sum(past => past.food_banked()) + @tonight.food_banked()
}
