// The marks that stand for a clue: a glyph for its sign, a note for a lullaby, and a dot for each
// point of noise. A star marks a craving.
import icons { Icon }
import ../sleep { Clue, Noise, Sign }
import ../words { clue_text }

table outline(sign: Sign?) -> Literal {
  some(:snore)  => "M3 14h6l-6 7h6M12 3h9l-9 10h9"
  some(:drool)  => "M12 3c2 5 6 8 6 12a6 6 0 0 1-12 0c0-4 4-7 6-12Z"
  some(:tail)   => "M22 21C10 22 6 14 10 4c1 8 4 11 12 10M4 6q-2 4 0 8M16 4q2 2 1 5"
  some(:claws)  => "M9 3C3 8 2 15 4 21c2-6 5-11 9-14ZM18 5c-4 5-5 10-4 16c2-5 4-9 8-12Z"
  some(:snort)  => "M22 8H11a2.5 2.5 0 1 1 2-4M22 12H5a3 3 0 1 1 1-6M22 16H10a2.5 2.5 0 1 0 2 4"
  some(:eyelid) => "M2 12q10-13 20 0q-10 13-20 0ZM12 8q-2 4 0 8q2-4 0-8"
  none          => "M6 12h0M12 12h0M18 12h0"
}

pub view SignGlyph(sign: Sign?) {
  <svg class="glyph" viewBox="0 0 24 24" aria-hidden="true"><path d={outline(sign)}/></svg>
}

pub view NoiseDots(noise: Noise) {
  <span class="dots">
    for _ in 0..noise { <i></i> }
  </span>
}

pub view ClueMark(clue: Clue) {
  <span class="clue" data-tip={clue_text(clue)}>
    <SignGlyph sign={clue.sign}/>
    <span class="sounds">
      if clue.is_lullaby { <Icon name={icons.music} class="tune"/> }
      if clue.noise > 0 { <NoiseDots noise={clue.noise}/> }
    </span>
    <span class="sr-only">{clue_text(clue)}</span>
  </span>
}

pub view CravingStar() {
  <svg class="craving-star" viewBox="0 0 24 24" aria-hidden="true">
    <path d="M12 2l3.1 6.3 6.9 1-5 4.9 1.2 6.8-6.2-3.2-6.2 3.2 1.2-6.8-5-4.9 6.9-1Z"/>
  </svg>
}
