// A card that can be pressed, in the haul or the choice of what to snatch.
import ./art/glyphs { CravingStar }
import ./art/scraps { ScrapIcon }
import ./cards { Card }
import ./game

// Its children go under the card's face.
pub view CardButton(card: Card, children: view(), ...button) {
  live is_craved = game.tonight.craves(card)

  <button class="plain face" class.craved={@is_craved} ...>
    <b class="food">"{game.tonight.food(card)}"</b>
    if @is_craved { <CravingStar/> }
    <ScrapIcon card={card}/>
    <span class="name">{card.label}</span>
    <span class="weight">"weight {card.weight}"</span>
    children()
  </button>
}
