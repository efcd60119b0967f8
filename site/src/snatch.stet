// Choosing the card to snatch. Nothing is spent or saved until one is picked.
import widgets/dialog
import ./art/glyphs { NoiseDots }
import ./card_button { CardButton }
import ./cards { Card, Pile }
import ./footnote { Footnote }
import ./game
import ./words

var is_choosing = false

pub fn begin_choosing() { @is_choosing = game.tonight.snatch_refusal() is none }

// The choice was offered on one turn of one season, so a move in another tab calls it off.
task stop_choosing {
  restart on game.current

  @is_choosing = false
}

fn pick(card: Card) {
  @is_choosing = false
  game.play(:snatch(card))
}

pub view SnatchChooser() {
  if @is_choosing {
    <dialog.Dialog class="chooser" aria-label="Snatch a card" on.close={@is_choosing = false}>
      <header>
        <div>
          <h2>"Snatch a card"</h2>
          <p class="note">"It takes a turn, and its noise can wake her."</p>
        </div>
        <button autofocus on.click={@is_choosing = false}>"Cancel"</button>
      </header>
      for pile in Pile.all { <Offers pile={pile}/> }
    </dialog.Dialog>
  }
}

// On a phone, the cards appear under the finger that tapped Snatch. They wait a moment, so that a
// tap too many can't take one.
view Offers(pile: Pile) {
  var is_ready = false
  live left = game.tonight.cards_in(pile)

  task get_ready {
    await sleep(400ms)
    @is_ready = true
  }

  <h3>{pile.label}</h3>
  <div class="offers" class.early={not @is_ready}>
    for card in @left { <Offer card={card}/> }
    if @left.is_empty() { <p class="note">{words.refusal_text(:empty_pile)}</p> }
  </div>
}

view Offer(card: Card) {
  live noise = game.tonight.night.noise(card)

  <CardButton
    card={card}
    class="offer offer-{card.name}"
    aria-label="Snatch {words.card_summary(game.tonight, card)}"
    aria-describedby="about-{card.name}"
    on.click={pick(card)}
  >
    <span class="about" id="about-{card.name}">
      <span class="noise">"noise {@noise}" <NoiseDots noise={@noise}/></span>
      <Footnote move={:snatch(card)}/>
    </span>
  </CardButton>
}
