// The three piles to draw from, and the choice to do nothing.
import icons { Icon }
import widgets/floating { Side }
import ./art/glyphs { CravingStar, NoiseDots }
import ./art/scraps { ScrapIcon }
import ./cards { Card, Pile }
import ./danger
import ./estimate { risk_text }
import ./game
import ./preferences
import ./raid { Move }
import ./words

pub view Moves() {
  <section class="moves" aria-label="Moves">
    for pile in Pile.all { <PileButton pile={pile}/> }
    <button
      class="plain move still"
      aria-label="Keep still"
      aria-describedby="about-still"
      disabled={game.tonight.refusal(:keep_still) is not none}
      on.click={game.play(:keep_still)}
    >
      <strong>"Keep still"</strong>
      <Icon name={icons.ear} class="emblem"/>
      <span class="about" id="about-still">
        <span class="note">"Make no noise, and she may settle."</span>
        <Footnote move={:keep_still}/>
      </span>
    </button>
  </section>
}

view PileButton(pile: Pile) {
  live left = game.tonight.cards_in(pile)
  live night = game.tonight.night
  live foods = @left.map(card => game.tonight.food(card))
  live craved = @left.filter(card => game.tonight.craves(card))
  live noises = game.tonight.possible_noises(:draw(pile)).map(noise => Int(noise))

  <button
    class="plain move pile pile-{pile.name}"
    aria-label="Draw from {pile.label.lower_ascii()}"
    aria-describedby="about-{pile.name}"
    disabled={game.tonight.refusal(:draw(pile)) is not none}
    on.click={game.play(:draw(pile))}
  >
    <strong>{pile.label}</strong>
    <span class="contents">
      for card in Card.all.filter(card => card.pile == pile) {
        <span class.taken={not @left.has(card)} class.craved={@craved.has(card)}>
          if @craved.has(card) { <CravingStar/> }
          <ScrapIcon card={card}/>
          <NoiseDots noise={@night.noise(card)}/>
        </span>
      }
    </span>
    <span class="about" id="about-{pile.name}">
      <span class="figure">"Food " <b>{words.span(@foods)}</b></span>
      <span class="figure">"Noise " <b>{words.span(@noises)}</b></span>
      if not @noises.is_empty() {
        <span class="sr-only">"Noises left: {@noises.map(noise => "{noise}").join(", ")}."</span>
      }
      if not @craved.is_empty() {
        <span class="sr-only">"Craved: {words.card_names(@craved)}."</span>
      }
      <Footnote move={:draw(pile)}/>
    </span>
  </button>
}

// Says why a move is refused, or else how likely the meter thinks it is to wake her.
pub view Footnote(move: Move) {
  if game.tonight.refusal(move) is some(refusal) {
    <span class="footnote">{words.refusal_text(refusal)}</span>
  } else if preferences.shows_meter {
    // The step's two risks are stacked, so a tooltip above or below one would hide the other.
    side: Side = if move == :step { :left } else { :bottom }
    <Risk
      chance={danger.risk(game.tonight, move)}
      tip="The chance that this turn wakes her"
      side={side}
    >
      if move == :step { "risk this step" } else { "risk" }
    </Risk>
    if move == :step {
      <Risk
        chance={danger.escape_risk(game.tonight)}
        tip="The chance that she wakes before you're home"
        side={side}
      >
        "the whole way"
      </Risk>
    }
  }
}

view Risk(chance: F64, tip: Str, side: Side, children: view()) {
  <span
    class="footnote risk"
    class.chancy={chance >= 0.05}
    class.reckless={chance >= 0.2}
    data-tip={tip}
    data-tip-side={side.name}
  >
    "{risk_text(chance)} " children()
  </span>
}
