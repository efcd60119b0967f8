// The small print on a move: why it's refused, or else the meter's chance that it wakes her.
import widgets/floating { Side }
import ./danger
import ./estimate { risk_text }
import ./game
import ./preferences
import ./raid { Move }
import ./words

const turn_tip = "The chance that this turn wakes her"
const whole_way_tip = "The chance that she wakes before you're home"

pub view Footnote(move: Move) {
  <RefusalOrRisks move={move}>
    <Risk chance={danger.risk(game.tonight, move)} tip={turn_tip} side={:bottom}>"risk"</Risk>
  </RefusalOrRisks>
}

// Creep home's two risks are stacked, so a tooltip above or below one would hide the other.
pub view EscapeFootnote() {
  <RefusalOrRisks move={:step}>
    <Risk chance={danger.risk(game.tonight, :step)} tip={turn_tip} side={:left}>
      "risk this step"
    </Risk>
    <Risk chance={danger.escape_risk(game.tonight)} tip={whole_way_tip} side={:left}>
      "the whole way"
    </Risk>
  </RefusalOrRisks>
}

// Its children are the risks, which are only worked out for a move that's allowed.
view RefusalOrRisks(move: Move, children: view()) {
  if game.tonight.refusal(move) is some(refusal) {
    <span class="footnote">{words.refusal_text(refusal)}</span>
  } else if preferences.shows_meter {
    children()
  }
}

view Risk(chance: F64, tip: Str, side: Side, children: view()) {
  <span
    class="footnote risk"
    class.chancy={chance >= 0.05}
    class.reckless={chance >= 0.2}
    data-tip={tip}
    data-tip-side={side.name}
  >
    "{risk_text(chance)} " children()
  </span>
}
