// The tricks that are held, and the buttons that use them.
import icons { Icon }
import ./game
import ./raid { Refusal }
import ./snatch
import ./tricks { Trick }
import ./words

pub view TrickBar() {
  <section class="tricks" aria-label="Tricks">
    <TrickButton
      trick={:lullaby}
      hint={if game.tonight.is_lullaby_a_step() { "Also a step home" } else { "She sinks a stage" }}
      refusal={game.tonight.refusal(:lullaby)}
      on.press={game.play(:lullaby)}
    >
      <Icon name={icons.music}/>
    </TrickButton>
    <TrickButton
      trick={:snatch}
      hint="Choose any card"
      refusal={game.tonight.snatch_refusal()}
      on.press={snatch.begin_choosing()}
    >
      <Icon name={icons.hand_grab}/>
    </TrickButton>
  </section>
}

view TrickButton(trick: Trick, hint: Str, refusal: Refusal?, on.press, children: view()) {
  <button
    class="plain trick trick-{trick.name}"
    aria-label={trick.label}
    aria-describedby="about-{trick.name}"
    disabled={refusal is not none}
    on.click={on.press()}
  >
    <strong>children() {trick.label}</strong>
    <span class="about" id="about-{trick.name}">
      <b class="held">"{game.tonight.held(trick)}" <span class="sr-only">" held."</span></b>
      <span class="hint">
        if refusal is some(reason) { {words.refusal_text(reason)} } else { {hint} }
      </span>
    </span>
  </button>
}
