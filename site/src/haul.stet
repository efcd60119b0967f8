// What the scavenger has found, and the way home with it.
import ./card_button { CardButton }
import ./footnote { EscapeFootnote }
import ./game
import ./raid { Find }
import ./words

pub view Haul() {
  live tonight = game.tonight

  <section class="panel haul" aria-label="Your haul">
    <header>
      <h2>"Your haul"</h2>
      <p class="totals"><b>"{@tonight.food_carried()} food"</b> " · {@tonight.weight()} weight"</p>
    </header>
    <div class="finds" class.crowded={@tonight.finds.size > 8}>
      for find in @tonight.finds { <FoundCard find={find}/> }
      if @tonight.finds.is_empty() {
        <p class="nothing-yet">"Draw from a pile to steal food. It only counts once it's home."</p>
      }
    </div>
    <footer>
      <p class="note advice" class.urgent={@tonight.spare_turns() <= 0}>
        {words.haul_advice(@tonight)}
      </p>
      <EscapeButton/>
    </footer>
  </section>
}

view FoundCard(find: Find) {
  live card = find.card

  <CardButton
    card={@card}
    class="find"
    aria-label="Carry {words.card_summary(game.tonight, @card)}"
    aria-pressed={find.is_carried}
    disabled={game.tonight.is_leaving()}
    on.click={game.play(if find.is_carried { :set_down(@card) } else { :pick_up(@card) })}
  />
}

view EscapeButton() {
  live turns = game.tonight.steps_left().with_noun("turn", "turns")

  <button
    class="primary escape"
    class.empty-handed={game.tonight.weight() == 0}
    aria-label="Creep home"
    aria-describedby="about-escape"
    disabled={game.tonight.refusal(:step) is not none}
    on.click={game.play(:step)}
  >
    <strong>"Creep home"</strong>
    <span id="about-escape">
      <span class="steps">
        if game.tonight.is_leaving() { "{@turns} to go" } else { {@turns} }
      </span>
      <span class="footnotes"><EscapeFootnote/></span>
    </span>
  </button>
}
