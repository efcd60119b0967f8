// How the raid went, and the way on to the next one.
import ./art/glyphs { CravingStar }
import ./estimate { risk_text }
import ./finale { Finale }
import ./game
import ./hindsight { Recap }
import ./words

pub view Verdict(recaps: [Recap]) {
  var shows_finale = false

  <section class="panel verdict">
    <Result recaps={recaps}/>
    <footer>
      if game.current.next_night() is some(night) {
        <p class="note"><b>"Tomorrow: {night.title}. "</b> {words.forecast(night)}</p>
        cravings = game.current.cravings_on(night)
        if not cravings.is_empty() {
          <p class="note cravings">
            <CravingStar/>
            " The chicks will crave {words.card_names(cravings)}."
          </p>
        }
        <Onward label="Next night" on.press={game.begin_next_night()}/>
      } else {
        <p class="note">"That was the last night. The comet looks rather large."</p>
        <Onward label="See your season" on.press={@shows_finale = true}/>
      }
    </footer>
    if @shows_finale { <Finale on.close={@shows_finale = false}/> }
  </section>
}

// An escape is a run of quick presses. This waits a moment, so that one too many can't skip the
// review.
view Onward(label: Str, on.press) {
  var is_ready = false

  task get_ready {
    await sleep(700ms)
    @is_ready = true
  }

  <button
    class="primary onward"
    disabled={not @is_ready}
    autofocus={@is_ready}
    on.click={on.press()}
  >
    {label}
  </button>
}

view Result(recaps: [Recap]) {
  live asleep = recaps.filter(recap => recap.truth != :awake)

  <div class="result">
    if game.tonight.outcome() == :home {
      risk = recaps.map(recap => recap.risk).max() else 0.0
      <h2>"Safe home"</h2>
      <p class="gain">"+{game.tonight.food_banked()} food"</p>
      <p>"By the clues, the chance of your riskiest noise waking her was {risk_text(risk)}."</p>
    } else {
      risk = recaps.last()?.risk else 0.0
      <h2>"You woke the tyrant"</h2>
      <p class="loss">"{game.tonight.food_carried()} food lost"</p>
      <p>"By the clues, the chance of that noise waking her was {risk_text(risk)}."</p>
    }
    if game.current.edition.has_cravings {
      <p class="earnings">{words.earnings(game.tonight)}</p>
    }
    <p>
      "The best estimate named her true stage {@asleep.count(recap => recap.was_right())} of "
      "{@asleep.size} times."
    </p>
  </div>
}
