// How to play. With the field guide, this gives the player every number that the meter uses.
import fields
import extra/data_table
import widgets/dialog
import widgets/shortcuts

import ./art/glyphs { ClueMark, CravingStar }
import ./cards { weight_per_turn }
import ./cravings { craving_bonus }
import ./editions { latest_edition }
import ./game
import ./keyboard
import ./raid { arrival_noise, step_noise }
import ./sleep { Clue, Noise, Stage, loudest, rise_chance, sink_chance }
import ./words { clue_text }

pub view Help(on.close) {
  <dialog.Dialog class="help" aria-label="How to play" on.close={on.close()}>
    <header>
      <h2>"How to play"</h2>
      <button on.click={on.close()}>"Close"</button>
    </header>
    <div class="halves">
      <Rules/>
      <div>
        <h3>"What noise does"</h3>
        <p class="note">
          "The chance that she sleeps one stage lighter (↑) or deeper (↓). She's in deep sleep until "
          "you arrive, which makes noise {arrival_noise}."
        </p>
        <NoiseTable/>
        <h3>"Keys"</h3>
        <shortcuts.Sheet commands={keyboard.commands}/>
      </div>
    </div>
    <CravingsAndTricks/>
  </dialog.Dialog>
}

view Rules() {
  <div>
    <p>
      <b>"Feed your chicks. "</b>
      "You have five nights, and each chick needs {game.current.edition.food_per_chick} food."
    </p>
    <p>
      <b>"Draw a card. "</b> "It gives food and makes noise. The nearer her jaws, the more of both."
    </p>
    <p>
      <b>"Watch her. "</b>
      "She's in deep sleep, dreaming or nearly awake, and moves at most one stage a turn. "
      "Her signs hint at which, but any of them can mislead."
    </p>
    <p>
      <b>"Don't wake her. "</b>
      "If she's nearly awake, any noise may do it, and you'll lose the night's haul. "
      "Keeping still is always safe, but dawn is coming."
    </p>
    <p>
      <b>"Get home. "</b>
      "It takes a turn for every {weight_per_turn} weight, rounded up, and each step makes noise "
      "{step_noise}. Once you set off, your haul is fixed, and it only counts after the last step."
    </p>
    <Legend/>
  </div>
}

view CravingsAndTricks() {
  <section class="halves extras">
    <div>
      <h3>"Cravings and tricks"</h3>
      if not game.current.edition.has_cravings {
        <p class="older">
          "This season began before there were cravings and tricks, and keeps its old rules. "
          "Your next will have them, and each chick will need {latest_edition.food_per_chick} food."
        </p>
      }
      <p>
        <b>"Dig for cravings. "</b>
        "Each night the chicks crave a card from the ferns and one from the carcass, and never the "
        "same one twice. Each is worth {craving_bonus} extra food, which the comet doesn't double."
      </p>
      <p>
        <b>"Earn tricks. "</b>
        "Carry the ferns' craving home for a lullaby, and the carcass's for a snatch, on any night "
        "but the last. Tricks add up, and last until you use them or the season ends."
      </p>
      <p>"A trick that you've used is gone, however the raid ends."</p>
    </div>
    <div>
      <p>
        <b>"Sing a lullaby "</b>
        "before you set off, whenever you could keep still. It takes a turn, and isn't a step. She "
        "sinks exactly one stage, or stays in deep sleep, and the meter reckons with that."
      </p>
      if not game.current.edition.has_hummed_steps {
        <p class="older">
          "This season began before there were hummed steps, so its lullabies are never steps. "
          if game.current.edition.has_cravings {
            "On the way home, one works just as it does before you set off, and needs a turn to spare. "
          }
          "Your next season will have hummed steps."
        </p>
      }
      <p>
        <b>"Hum on the way home. "</b>
        "Once you've set off, a lullaby is also a step, even the last, and needs no turn to spare. "
        "It sinks her first, so that step can never wake her. The step's noise of {step_noise} may "
        "then stir her a stage lighter, as the table says, but never sinks her further. The meter "
        "reckons with both."
      </p>
      <p>
        <b>"Snatch "</b>
        "the card of your choice from any pile that you could draw from. It takes a turn and makes "
        "that card's noise, which can wake her. Backing out costs nothing."
      </p>
    </div>
  </section>
}

// These marks have tooltips, but can't take the focus, so a keyboard needs this.
view Legend() {
  live seen = Clue { noise: 2, sign: :claws }
  live missed = Clue { noise: 1, sign: none }
  live sung = Clue { noise: 0, sign: :snore, is_lullaby: true }
  live hummed = Clue { noise: step_noise, sign: :drool, is_lullaby: true }

  <dl class="legend note">
    <dt><ClueMark clue={@seen}/></dt>
    <dd>"{clue_text(@seen)}. Each dot under a sign or a card is a point of noise."</dd>
    <dt><ClueMark clue={@missed}/></dt>
    <dd>"{clue_text(@missed)}. Rain and fog can hide one."</dd>
    <dt><ClueMark clue={@sung}/></dt>
    <dd>"{clue_text(@sung)}. A note under a sign is a lullaby that you sang."</dd>
    <dt><ClueMark clue={@hummed}/></dt>
    <dd>"{clue_text(@hummed)}. A note with a dot is a hummed step."</dd>
    <dt><CravingStar/></dt>
    <dd>"The chicks crave this card tonight."</dd>
    <dt>"Stripes"</dt>
    <dd>"You need this turn to get home."</dd>
    <dt>"Risk"</dt>
    <dd>"The chance that this turn wakes her, going by the meter."</dd>
    <dt>"Whole way"</dt>
    <dd>
      "The chance that she wakes before you're home, if you take a plain step on every turn from now."
    </dd>
  </dl>
}

pub data NoiseRow { noise: Text, deep: Text, dreaming: Text, nearly_awake: Text }
pub NoiseRow is fields.Fields

fn odds(stage: Stage, noise: Noise) -> Text {
  arrows = [("↑", rise_chance(stage, noise)), ("↓", sink_chance(stage, noise))]
  arrows.filter(((_, chance)) => chance > 0).map(((arrow, chance)) => "{arrow}{chance}%").join(" ")
}

fn noise_row(noise: Noise) -> NoiseRow {
  NoiseRow {
    noise: "{noise}",
    deep: odds(:deep, noise),
    dreaming: odds(:dreaming, noise),
    nearly_awake: odds(:nearly_awake, noise),
  }
}

view NoiseTable() {
  live columns = [data_table.column("noise", "Noise", sortable: false)] + sleep.sleeping_stages.map(
    stage => data_table.column(stage.name, stage.label, sortable: false)
  )
  live rows = List.filled_by(loudest + 1, noise => noise_row(noise))
  live table = data_table.table(@rows, row => row.noise, @columns)

  <data_table.Table table={@table} label="What noise does" cards={false} class="compact"/>
}
