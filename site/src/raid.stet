// One night's raid. The sleeper's true stages are private to this file, and `true_stages` only
// gives them out once the raid is over.
import json { Json }
import ./cards { Card, Pile, escape_turns }
import ./cravings { craving_bonus }
import ./deeds { Deed }
import ./dice { Luck }
import ./editions { Edition }
import ./nights { Night }
import ./sleep { Clue, Noise, Sign, Stage, hummed_over, lulled, next_stage, sign_for }
import ./tricks { Trick, Tricks }

pub const arrival_noise = 2
pub const step_noise = 1

// Setting a card down and picking it up take no time. Every other move takes a turn.
pub type Move =
  | draw(Pile)
  | keep_still
  | step
  | set_down(Card)
  | pick_up(Card)
  | lullaby
  | snatch(Card)

pub Move is Json

spec fn takes_turn(move: Move) -> Bool { move is not :set_down(_) | :pick_up(_) }

pub data Turn { deed: Deed, clue: Clue }
pub data Find { key card: Card, is_carried: Bool }
pub type Outcome = home | woke_her
pub type Refusal = over | already_leaving | empty_pile | no_time | too_heavy | no_trick | card_gone

pub type Raid {
  pub readonly night: Night,
  pub readonly cravings: List<Card>,
  pub readonly tricks_at_dusk: Tricks,
  pub readonly has_hummed_steps: Bool,
  pub readonly finds: List<Find>,
  pub readonly steps_taken: Size,

  // The first entry is the arrival, which doesn't use up one of the night's turns.
  pub readonly turns: List<Turn>,
  stages: List<Stage>,
}
  claim @stages.size == @turns.size and @stages.size >= 1

  // The sleeper moves at most one stage per turn.
  claim every i in 1..@stages.size { -1 <= @stages[i].level - @stages[i - 1].level <= 1 }

  // No card is found twice, so none counts twice.
  claim every later in 0..@finds.size {
    every earlier in 0..later { @finds[earlier].card != @finds[later].card }
  }

  // Each step of the escape took a turn of its own.
  claim @steps_taken == steps_in(@turns)
  claim @steps_taken <= escape_turns(weight_of(@finds))

  // Under the older rules, no lullaby is ever a step.
  claim @has_hummed_steps or every turn in @turns { turn.deed != :hummed }

  // No trick is used that wasn't brought, so none is used twice.
  claim every trick: Trick { times_used(@turns, trick) <= @tricks_at_dusk.count(trick) }

  // Nobody is left out at dawn: there's time to set off, or to finish an escape that has begun.
  claim if @steps_taken == 0 { @turns.size <= @night.turns }
  claim if @steps_taken > 0 {
    @turns.size - 1 + escape_turns(weight_of(@finds)) - @steps_taken <= @night.turns
  }

fn weight_of(finds: [Find]) -> Int {
  finds.sum(find => if find.is_carried { Int(find.card.weight) } else { 0 })
}

spec fn steps_in(turns: [Turn]) -> Int { turns.count(turn => turn.deed is :stepped | :hummed) }

pub fn times_used(turns: [Turn], trick: Trick) -> Int {
  turns.count(turn => turn.deed.trick_used() == trick)
}

fn witness(night: Night, stage: Stage, luck: Luck) -> Sign? {
  if luck.glimpse < night.murk { none } else { sign_for(stage, luck.sign) }
}

// The weather and the dice decide whether a sign is missed, whatever her stage, so a missed sign
// gives nothing away. One that's seen comes from the stage that she's in.
spec fn is_fair_sign(sign: Sign?, night: Night, stage: Stage, luck: Luck) -> Bool {
  if luck.glimpse >= night.murk { sign == sign_for(stage, luck.sign) } else { sign is none }
}

// She's deep asleep until the scavenger pushes into the clearing.
pub fn Raid.new(
  edition: Edition,
  night: Night,
  cravings: List<Card>,
  tricks: Tricks,
  luck: Luck,
) -> Raid {
  claim result.night == night and result.finds.is_empty() and result.outcome() is none
  claim result.cravings == cravings and result.tricks_at_dusk == tricks
  claim result.has_hummed_steps == edition.has_hummed_steps

  // The arrival's clue is as honest as any other turn's.
  claim result.turns.size == 1 and result.latest().clue.noise == arrival_noise
  claim result.latest().deed == :arrived and not result.latest().clue.is_lullaby
  claim result.stage() == next_stage(:deep, arrival_noise, luck.stir)
  claim is_fair_sign(result.latest().clue.sign, night, result.stage(), luck)

  stage = next_stage(:deep, arrival_noise, luck.stir)
  clue = Clue { noise: arrival_noise, sign: witness(night, stage, luck) }
  arrival = Turn { deed: :arrived, clue }
  Raid {
    night,
    cravings,
    tricks_at_dusk: tricks,
    has_hummed_steps: edition.has_hummed_steps,
    finds: [],
    steps_taken: 0,
    turns: [arrival],
    stages: [stage],
  }
}

fn Raid.stage(self) -> Stage {
  claim result == @stages.last()

  @stages[@stages.size - 1]
}

pub fn Raid.latest(self) -> Turn {
  claim result == @turns.last()

  @turns[@turns.size - 1]
}

pub fn Raid.clues(self) -> List<Clue> {
  claim result.size == @turns.size and every i, turn in @turns { result[i] == turn.clue }

  @turns.map(turn => turn.clue)
}

spec fn Raid.haul(self) -> [Find] { @finds.filter(find => find.is_carried) }

pub fn Raid.weight(self) -> Int {
  claim result == @haul().sum(find => find.card.weight)

  weight_of(@finds)
}

pub fn Raid.craves(self, card: Card) -> Bool { @cravings.has(card) }

// What a card is worth tonight. The comet doesn't double a craving's extra.
pub fn Raid.food(self, card: Card) -> Int {
  claim result == @night.food(card) + (if @cravings.has(card) { 12 } else { 0 })

  @night.food(card) + (if @craves(card) { craving_bonus } else { 0 })
}

pub fn Raid.food_carried(self) -> Int {
  claim result == @haul().sum(find => @food(find.card))

  @finds.sum(find => if find.is_carried { @food(find.card) } else { 0 })
}

pub fn Raid.steps_needed(self) -> Int { escape_turns(@weight()) }

// This is the number of escape turns that the page shows.
pub fn Raid.steps_left(self) -> Int {
  claim result == escape_turns(@weight()) - steps_in(@turns)

  @steps_needed() - @steps_taken
}

pub fn Raid.turns_left(self) -> Int {
  claim result >= 0 and @turns[1..].size + result == @night.turns

  @night.turns + 1 - @turns.size
}

// This is negative if the haul is too heavy to get home by dawn.
pub fn Raid.spare_turns(self) -> Int { @turns_left() - @steps_left() }

// A pile has no order. Its next card is only chosen as it's drawn.
pub fn Raid.cards_in(self, pile: Pile) -> List<Card> {
  claim every card: Card {
    result.has(card) == (card.pile == pile and every find in @finds { find.card != card })
  }

  // None is listed twice, which would make it likelier to be drawn.
  claim every later in 0..result.size {
    every earlier in 0..later { result[earlier] != result[later] }
  }

  Card.all.filter(card => card.pile == pile and not @finds.any(find => find.card == card))
}

// Waking her on the very last step still loses the haul.
pub fn Raid.outcome(self) -> Outcome? {
  claim (result == :woke_her) == (@stage() == :awake)
  claim (result == :home) == (@stage() != :awake and @steps_left() == 0)

  if @stage() == :awake { return :woke_her }
  if @steps_left() == 0 { return :home }
  none
}

pub fn Raid.is_over(self) -> Bool { @outcome() is not none }

spec fn Raid.is_home(self) -> Bool {
  steps_in(@turns) == escape_turns(@weight()) and @stage() != :awake
}

pub fn Raid.food_banked(self) -> Int {
  claim result == (if @is_home() { @food_carried() } else { 0 })

  // No haul is ever got home at more than three weight a turn.
  spec steps = steps_in(@turns)
  claim result == 0 or (steps >= 1 and @weight() <= 3 * steps)

  if @outcome() == :home { @food_carried() } else { 0 }
}

spec fn Raid.has_find(self, card: Card, is_carried: Bool) -> Bool {
  @finds.has(Find { card, is_carried })
}

pub fn Raid.earns(self, trick: Trick) -> Bool {
  spec pile = if trick == :lullaby { Pile.ferns } else { Pile.carcass }
  spec has_craving = any card in @cravings { card.pile == pile and @has_find(card, true) }
  claim result == (@is_home() and has_craving and @night != :comet)

  @outcome() == :home
    and not @night.is_last()
    and @finds.any(find => find.is_carried and @craves(find.card) and find.card.pile == trick.pile)
}

// How many of a trick are held now, which takes in one that this raid has earned.
pub fn Raid.held(self, trick: Trick) -> Int {
  spec unused = @tricks_at_dusk.count(trick) - times_used(@turns, trick)
  claim result >= 0 and result == (if @earns(trick) { unused + 1 } else { unused })

  @tricks_at_dusk.count(trick) - times_used(@turns, trick) + (if @earns(trick) { 1 } else { 0 })
}

pub fn Raid.true_stages(self) -> List<Stage>? {
  claim if @is_over() { result == @stages } else { result is none }
  claim (result is none) == (@stage() != :awake and @steps_left() > 0)

  if @is_over() { @stages } else { none }
}

pub fn Raid.is_leaving(self) -> Bool { @steps_taken > 0 }

pub fn Raid.is_lullaby_a_step(self) -> Bool {
  claim result == (@has_hummed_steps and steps_in(@turns) > 0)

  @has_hummed_steps and @is_leaving()
}

// Until the escape begins, the haul can still be lightened to a single turn's load.
fn Raid.can_linger(self) -> Bool {
  if @is_leaving() { @spare_turns() > 0 } else { @turns_left() > 1 }
}

pub fn Raid.refusal(self, move: Move) -> Refusal? {
  // An escape that has begun can always go on, and a single turn's load can always set off.
  claim if move == :step and not @is_over() and (@is_leaving() or @weight() <= 3) { result is none }

  // A move is allowed just if the raid goes on, and there'd still be a way home by dawn.
  spec has_set_off = @steps_taken > 0
  spec can_wait = @turns_left() > (if has_set_off { @steps_left() } else { 1 })
  spec can_take = not has_set_off and @turns_left() >= 2
  spec is_possible = match move {
    :draw(pile) => can_take and @cards_in(pile).size > 0
    :snatch(card) => can_take and @cards_in(card.pile).has(card) and @held(:snatch) > 0
    :keep_still => can_wait
    :lullaby => (can_wait or (has_set_off and @has_hummed_steps)) and @held(:lullaby) > 0
    :step => @turns_left() >= @steps_left()
    :set_down(_) | :pick_up(_) => not has_set_off
  }

  claim (result is none) == (@outcome() is none and is_possible)

  if @is_over() { return :over }
  match move {
    :lullaby if @held(:lullaby) == 0 => :no_trick
    :lullaby if @is_lullaby_a_step() => none
    :snatch(_) if @held(:snatch) == 0 => :no_trick
    :draw(_) | :snatch(_) | :set_down(_) | :pick_up(_) if @is_leaving() => :already_leaving
    :draw(pile) if @cards_in(pile).is_empty() => :empty_pile
    :snatch(card) if not @cards_in(card.pile).has(card) => :card_gone
    :draw(_) | :snatch(_) | :keep_still | :lullaby if not @can_linger() => :no_time
    :step if @spare_turns() < 0 => :too_heavy
    else => none
  }
}

// Says why no card at all can be snatched. One that's left can be, if any can.
pub fn Raid.snatch_refusal(self) -> Refusal? {
  claim (result is none) == any card: Card { @refusal(:snatch(card)) is none }

  left = Card.all.first_where(card => @cards_in(card.pile).has(card)) else return :empty_pile
  @refusal(:snatch(left))
}

// Returns false if the move is refused. What an allowed move does is claimed at the end of this
// file, by subject: her sleep, the clue, the haul, the tricks and the escape.
pub fn Raid.play(edit self, move: Move, luck: Luck) -> Bool {
  claim never panics
  claim result == (old @refusal(move) is none)
  claim if not result { identical(self, old self) }
  claim @night == old @night and @cravings == old @cravings
  claim @tricks_at_dusk == old @tricks_at_dusk and @has_hummed_steps == old @has_hummed_steps

  // A move adds a turn, or none if it's free, and never rewrites an earlier stage or clue.
  claim @turns.size == old @turns.size + (if result and takes_turn(move) { 1 } else { 0 })
  claim every i in 0..old @stages.size { @stages[i] == (old @stages)[i] }
  claim every i in 0..old @turns.size { @turns[i] == (old @turns)[i] }

  if @refusal(move) is not none { return false }
  match move {
    :draw(pile) => {
      choices = @cards_in(pile)
      @spend_turn(:drew(choices[luck.card % choices.size]), luck)
    }
    :snatch(card) => @spend_turn(:snatched(card), luck)
    :keep_still => @spend_turn(:kept_still, luck)
    :lullaby => @spend_turn(@lullaby_deed(), luck)
    :step => @spend_turn(:stepped, luck)
    :set_down(card) => @set_carried(card, false)
    :pick_up(card) => @set_carried(card, true)
  }

  true
}

fn Raid.lullaby_deed(self) -> Deed {
  if @is_lullaby_a_step() { :hummed } else { :sang }
}

fn Raid.noise_of(self, deed: Deed) -> Noise {
  match deed {
    :arrived => arrival_noise
    :drew(card) | :snatched(card) => @night.noise(card)
    :kept_still | :sang => 0
    :stepped | :hummed => step_noise
  }
}

// The noises that a move could make, each as likely as the next.
pub fn Raid.possible_noises(self, move: Move) -> List<Noise> {
  claim match move {
    :draw(pile) => result == @cards_in(pile).map(card => @night.noise(card))
    :snatch(card) => result == [@night.noise(card)]
    :keep_still => result == [0]
    :lullaby => result == [if @is_lullaby_a_step() { 1 } else { 0 }]
    :step => result == [1]
    else => result.is_empty()
  }

  match move {
    :draw(pile) => @cards_in(pile).map(card => @noise_of(:drew(card)))
    :snatch(card) => [@noise_of(:snatched(card))]
    :keep_still => [@noise_of(:kept_still)]
    :lullaby => [@noise_of(@lullaby_deed())]
    :step => [@noise_of(:stepped)]
    :set_down(_) | :pick_up(_) => []
  }
}

fn Raid.spend_turn(edit self, deed: Deed, luck: Luck) {
  proved require not @is_over()
  proved require if deed.is_step() { @spare_turns() >= 0 } else { @can_linger() }
  proved require if deed == :hummed { @has_hummed_steps }
  proved require if deed.trick_used() is some(trick) { @held(trick) > 0 }
  proved require if deed.card_taken() is some(card) {
    not @is_leaving() and every find in @finds { find.card != card }
  }

  noise = @noise_of(deed)
  stage = match deed {
    :sang => lulled(@stage())
    :hummed => hummed_over(@stage(), noise, luck.stir)
    else => next_stage(@stage(), noise, luck.stir)
  }

  if deed.card_taken() is some(card) { @finds.push(Find { card, is_carried: true }) }
  if deed.is_step() { @steps_taken += 1 }
  is_lullaby = deed.trick_used() == :lullaby
  @stages.push(stage)
  @turns.push(Turn { deed, clue: Clue { noise, sign: witness(@night, stage, luck), is_lullaby } })
}

fn Raid.set_carried(edit self, card: Card, is_carried: Bool) {
  proved require not @is_leaving()

  if @finds.find_where(find => find.card == card) is some(i) { @finds[i].is_carried = is_carried }
}

// Only proofs call this, but they don't go through if it's a spec function.
pub fn after_move(before: Raid, move: Move, luck: Luck) -> Raid {
  var after = before
  _ = after.play(move, luck)
  after
}

spec fn is_hummed(before: Raid, move: Move) -> Bool {
  move == :lullaby and before.has_hummed_steps and before.steps_taken > 0
}

pub proof fn what_a_move_does_to_her_sleep(before: Raid, move: Move, luck: Luck) {
  require before.refusal(move) is none

  spec after = after_move(before, move, luck)

  // The noise in the new clue is the very noise that moved her.
  claim if takes_turn(move) and move != :lullaby {
    after.stage() == next_stage(before.stage(), after.latest().clue.noise, luck.stir)
  }

  // A lullaby sinks her one stage if she can sink.
  claim if move == :lullaby and not is_hummed(before, move) {
    after.stage().level == max(0, before.stage().level - 1)
  }

  // On a hummed step, a noise of 1 follows the lullaby, and may stir her.
  claim if is_hummed(before, move) { after.stage() == hummed_over(before.stage(), 1, luck.stir) }

  // Only a draw, a snatch or a plain step can wake her, and only if she was nearly awake.
  claim if after.stage() == :awake {
    before.stage() == :nearly_awake and move is :draw(_) | :snatch(_) | :step
  }
}

pub proof fn what_a_clue_tells(before: Raid, move: Move, luck: Luck) {
  require before.refusal(move) is none, takes_turn(move)

  spec after = after_move(before, move, luck)
  spec clue = after.latest().clue

  // It tells of a lullaby just when one was sung, which is silent unless it's hummed.
  claim clue.is_lullaby == (move == :lullaby)
  claim if move == :lullaby {
    clue.noise == (if is_hummed(before, move) { 1 } else { 0 })
  }

  // A card that's taken makes its own noise.
  claim if after.latest().deed is :drew(card) | :snatched(card) {
    clue.noise == after.night.noise(card)
  }

  // The die picks the noise from just those that the move's risk was averaged over.
  spec foreseen = before.possible_noises(move)
  claim foreseen.size > 0 and clue.noise == foreseen[luck.card % foreseen.size]

  // The sign is from the stage that the noise left her in.
  claim is_fair_sign(clue.sign, after.night, after.stage(), luck)

  // While she sleeps, missing a sign has nothing to do with how deeply.
  claim if after.stage() != :awake { (clue.sign is none) == (luck.glimpse < after.night.murk) }
}

// The haul's weight and food have both changed by this many of the card.
spec fn has_gained(earlier: Raid, later: Raid, count: Int, card: Card) -> Bool {
  later.weight() == earlier.weight() + count * card.weight
    and later.food_carried() == earlier.food_carried() + count * earlier.food(card)
}

spec fn with_carried(finds: [Find], card: Card, is_carried: Bool) -> [Find] {
  finds.map(find => if find.card == card { Find { card, is_carried } } else { find })
}

pub proof fn what_a_move_does_to_the_haul(before: Raid, move: Move, luck: Luck) {
  require before.refusal(move) is none

  spec after = after_move(before, move, luck)

  // A draw adds a card that was left in its pile.
  claim if move is :draw(pile) {
    after.latest().deed is :drew(card)
      and before.cards_in(pile).has(card)
      and after.finds == before.finds + [Find { card, is_carried: true }]
      and has_gained(before, after, 1, card)
  }

  // A snatch adds the card that was chosen.
  claim if move is :snatch(card) {
    after.latest().deed == :snatched(card)
      and after.finds == before.finds + [Find { card, is_carried: true }]
      and has_gained(before, after, 1, card)
  }

  // Setting a card down or picking it up changes that card alone, and only if it has been found.
  claim if move is :set_down(card) {
    after.finds == with_carried(before.finds, card, false)
      and has_gained(before, after, if before.has_find(card, true) { -1 } else { 0 }, card)
  }

  claim if move is :pick_up(card) {
    after.finds == with_carried(before.finds, card, true)
      and has_gained(before, after, if before.has_find(card, false) { 1 } else { 0 }, card)
  }

  // No other move touches the haul.
  claim if move is :keep_still | :step | :lullaby { after.finds == before.finds }
}

// A trick that's played is spent once, and no other move spends one.
pub proof fn what_a_move_does_to_the_tricks(before: Raid, move: Move, luck: Luck) {
  require before.refusal(move) is none

  spec after = after_move(before, move, luck)
  spec sung = if move == :lullaby { 1 } else { 0 }
  spec snatched = if move is :snatch(_) { 1 } else { 0 }
  claim times_used(after.turns, :lullaby) == times_used(before.turns, :lullaby) + sung
  claim times_used(after.turns, :snatch) == times_used(before.turns, :snatch) + snatched
}

pub proof fn what_a_move_does_to_the_escape(before: Raid, move: Move, luck: Luck) {
  require before.refusal(move) is none

  spec after = after_move(before, move, luck)

  // Every step, plain or hummed, counts toward the escape, and nothing else does.
  spec is_step = move == :step or is_hummed(before, move)
  claim after.steps_taken == before.steps_taken + (if is_step { 1 } else { 0 })
  claim if is_step { after.steps_left() == before.steps_left() - 1 }
  claim if takes_turn(move) { (after.latest().deed == :hummed) == is_hummed(before, move) }

  // Once the escape has begun, neither the haul nor its number of turns can change.
  claim if before.steps_taken > 0 { after.finds == before.finds }
}
