// The three piles to draw from, and the choice to do nothing.
import icons { Icon }
import ./art/glyphs { CravingStar, NoiseDots }
import ./art/scraps { ScrapIcon }
import ./cards { Card, Pile }
import ./footnote { Footnote }
import ./game
import ./words

pub view Moves() {
  <section class="moves" aria-label="Moves">
    for pile in Pile.all { <PileButton pile={pile}/> }
    <button
      class="plain move still"
      aria-label="Keep still"
      aria-describedby="about-still"
      disabled={game.tonight.refusal(:keep_still) is not none}
      on.click={game.play(:keep_still)}
    >
      <strong>"Keep still"</strong>
      <Icon name={icons.ear} class="emblem"/>
      <span class="about" id="about-still">
        <span class="note">"Make no noise, and she may settle."</span>
        <Footnote move={:keep_still}/>
      </span>
    </button>
  </section>
}

view PileButton(pile: Pile) {
  live left = game.tonight.cards_in(pile)
  live night = game.tonight.night
  live foods = @left.map(card => game.tonight.food(card))
  live craved = @left.filter(card => game.tonight.craves(card))
  live noises = game.tonight.possible_noises(:draw(pile)).map(noise => Int(noise))

  <button
    class="plain move pile pile-{pile.name}"
    aria-label="Draw from {pile.label.lower_ascii()}"
    aria-describedby="about-{pile.name}"
    disabled={game.tonight.refusal(:draw(pile)) is not none}
    on.click={game.play(:draw(pile))}
  >
    <strong>{pile.label}</strong>
    <span class="contents">
      for card in Card.all.filter(card => card.pile == pile) {
        <span class.taken={not @left.has(card)} class.craved={@craved.has(card)}>
          if @craved.has(card) { <CravingStar/> }
          <ScrapIcon card={card}/>
          <NoiseDots noise={@night.noise(card)}/>
        </span>
      }
    </span>
    <span class="about" id="about-{pile.name}">
      <span class="figure">"Food " <b>{words.span(@foods)}</b></span>
      <span class="figure">"Noise " <b>{words.span(@noises)}</b></span>
      if not @noises.is_empty() {
        <span class="sr-only">"Noises left: {@noises.map(noise => "{noise}").join(", ")}."</span>
      }
      if not @craved.is_empty() {
        <span class="sr-only">"Craved: {words.card_names(@craved)}."</span>
      }
      <Footnote move={:draw(pile)}/>
    </span>
  </button>
}
