// The night as a row of turns: the clues so far, and then the turns that are left until dawn.
import ./art/glyphs { ClueMark }
import ./raid { Raid }

pub view Trail(tonight: Raid) {
  <section class="panel trail" aria-label="The night so far">
    <ol>
      for i, clue in tonight.clues() key i { <li class="past"><ClueMark clue={clue}/></li> }
      for i in 0..tonight.turns_left() {
        if i < tonight.spare_turns() {
          <li class="spare" aria-hidden="true"></li>
        } else {
          <li class="needed" aria-hidden="true" data-tip="You need this turn to get home"></li>
        }
      }
    </ol>
    <p class="clock">
      <b>"Dawn in {tonight.turns_left().with_noun("turn", "turns")}"</b>
      <span class="note">"{tonight.steps_left()} needed to get home"</span>
    </p>
  </section>
}
