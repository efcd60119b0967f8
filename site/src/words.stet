// The sentences that tell the story of a raid.
import ./cards { Card }
import ./deeds { Deed }
import ./hindsight { Recap }
import ./nights { Night }
import ./raid { Raid, Refusal }
import ./sleep { Clue, Sign, Stage }
import ./tricks { Trick }

pub table forecast(night: Night) -> Str {
  :moon      => "Your chicks are hungry. Steal what you can, and get home before she wakes."
  :rain      => "Loud cards are 1 quieter, but you'll miss about a third of her signs."
  :fog       => "The night is 18 turns long, but you'll miss about half of her signs."
  :midsummer => "It's the shortest night of the year. You have only 12 turns."
  :comet     => "Food is doubled, but in the hush, cards are 1 louder, up to 4."
}

pub fn card_names(cards: [Card]) -> Text {
  cards.map(card => "the {card.label.lower_ascii()}").join(" and ")
}

pub fn card_summary(tonight: Raid, card: Card) -> Text {
  craved = if tonight.craves(card) { ", craved" } else { "" }
  "{card.label}{craved}: {tonight.food(card)} food, {card.weight} weight"
}

pub fn deed_sentence(deed: Deed) -> Text {
  match deed {
    :arrived => "You slip into the clearing."
    :drew(card) => "You grab the {card.label.lower_ascii()}."
    :snatched(card) => "You snatch the {card.label.lower_ascii()}."
    :kept_still => "You hold your breath."
    :sang => "You hum a lullaby."
    :hummed => "You creep on, humming a lullaby."
    :stepped => "You creep toward home."
  }
}

pub table sign_sentence(sign: Sign?) -> Str {
  some(:snore)  => "A long snore shakes the ferns."
  some(:drool)  => "Drool slides from her jaw."
  some(:tail)   => "The tip of her tail twitches."
  some(:claws)  => "Her little claws clutch at something."
  some(:snort)  => "She snorts and sniffs the air."
  some(:eyelid) => "One eye flickers open a crack."
  none          => "You can't make her out."
}

// Tells the latest turn.
pub fn caption(tonight: Raid) -> Text {
  turn = tonight.latest()
  match tonight.outcome() {
    some(:home) if turn.deed == :hummed =>
      "You tumble into the burrow, humming a lullaby. She sleeps on."
    some(:home) => "You tumble into the burrow. She sleeps on."
    some(:woke_her) => "{deed_sentence(turn.deed)} She wakes!"
    none => "{deed_sentence(turn.deed)} {sign_sentence(turn.clue.sign)}"
  }
}

pub fn clue_text(clue: Clue) -> Text {
  sound = match (clue.is_lullaby, clue.noise) {
    (true, 0) => "Lullaby"
    (true, noise) => "Lullaby and noise {noise}"
    (false, noise) => "Noise {noise}"
  }

  "{sound}, {(clue.sign?.label else "No sign").lower_ascii()}"
}

// Tells a past turn, now that the truth is known.
pub fn retell(recap: Recap) -> Text {
  possible = Stage.all.filter(stage => recap.guess.chance(stage) > 0.0)
  shares = possible.map(stage => "{recap.guess.percent_text(stage)} {stage.label.lower_ascii()}")
  "{deed_sentence(recap.deed)} {clue_text(recap.clue)}. "
    + "Estimate: {shares.join(", ")}. Truth: {recap.truth.label.lower_ascii()}."
}

// Says which tricks a finished raid earned, and how many are held for the nights to come.
pub fn earnings(played: Raid) -> Text {
  if played.night.is_last() { return "The last night earns no tricks." }
  earned = Trick.all.filter(trick => played.earns(trick)).map(trick => "a {trick.name}")
  held = Trick.all.map(trick => played.held(trick).with_noun(trick.name, trick.plural))
  "You earned {if earned.is_empty() { "no tricks" } else { earned.join(" and ") }}. "
    + "You hold {held.join(" and ")}."
}

pub table refusal_text(refusal: Refusal) -> Str {
  :over            => "The raid is over"
  :already_leaving => "You're leaving"
  :empty_pile      => "Picked clean"
  :no_time         => "No time left"
  :too_heavy       => "Too heavy"
  :no_trick        => "None held"
  :card_gone       => "Already taken"
}

pub fn haul_advice(tonight: Raid) -> Text {
  spare = tonight.spare_turns()
  if spare < 0 { return "Too heavy to get home by dawn. Set something down." }
  if spare == 0 and tonight.is_leaving() { return "No turns to spare. Keep going!" }
  if spare == 0 { return "Leave now to get all of this home by dawn." }
  to_spare = "{spare.with_noun("turn", "turns")} to spare."
  if tonight.is_leaving() { return "{to_spare} You can still stop and keep still." }
  if tonight.finds.is_empty() { return "Every 3 weight takes a turn to carry home." }
  "{to_spare} Tap a card to set it down."
}

// Gives "2–5", or just "2" if the numbers are all the same.
pub fn span(numbers: [Int]) -> Text {
  (some(low), some(high)) = (numbers.min(), numbers.max()) else return "–"
  if low == high { "{low}" } else { "{low}–{high}" }
}

expect [span([5, 2, 3]), span([2, 2]), span([])] == ["2–5", "2", "–"]
