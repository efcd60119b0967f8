// After a raid, this charts her true stages beneath the best estimate that could have been made.
import icons { Icon }
import ./art/glyphs { ClueMark }
import ./art/scraps { ScrapIcon }
import ./deeds { Deed }
import ./hindsight { Recap }
import ./sleep { Stage }
import ./words

pub view Review(recaps: [Recap]) {
  var chosen: Size? = none
  live shown = @chosen else (recaps.size - 1)

  <section class="panel review">
    <header>
      <h2>"How she really slept"</h2>
      if recaps.get(@shown) is some(recap) { <p class="note detail">{words.retell(recap)}</p> }
    </header>
    <div class="chart">
      <div class="labels">
        <b>"You saw"</b>
        <b>"Best estimate" <small>"from the clues so far"</small></b>
        <div class="truth-labels">
          <b>"Truth"</b>
          <div class="lanes">
            for stage in Stage.all.reversed() {
              <span class="lane {stage.name}">{stage.label}</span>
            }
          </div>
        </div>
      </div>
      <div class="turns">
        <TruthLine recaps={recaps}/>
        for recap in recaps {
          <Column recap={recap} is_shown={recap.turn == @shown} on.choose={@chosen = recap.turn}/>
        }
      </div>
    </div>
  </section>
}

view Column(recap: Recap, is_shown: Bool, on.choose) {
  <button
    class="plain turn"
    class.shown={is_shown}
    aria-label={words.retell(recap)}
    on.pointerenter={on.choose()}
    on.focus={on.choose()}
    on.click={on.choose()}
  >
    <span class="seen"><DeedIcon deed={recap.deed}/><ClueMark clue={recap.clue}/></span>
    <svg class="guess" viewBox="0 0 1 100" preserveAspectRatio="none" aria-hidden="true">
      for stage in Stage.all {
        height = recap.guess.percent(stage)
        top = 100 - recap.guess.percent_deeper_than(stage) - height
        <rect class="bar {stage.name}" y={top} width="1" height={height}/>
      }
    </svg>
    <span class="lanes"><i class="truth {recap.truth.name}"></i></span>
  </button>
}

view DeedIcon(deed: Deed) {
  match deed {
    :arrived => <Icon name={icons.moon}/>
    :drew(card) | :snatched(card) => <ScrapIcon card={card}/>
    :kept_still => <Icon name={icons.ear}/>
    :sang => <Icon name={icons.music}/>
    :stepped | :hummed => <Icon name={icons.footprints}/>
  }
}

// Each turn and each stage is two units across, and the line runs through their middles.
view TruthLine(recaps: [Recap]) {
  live points = recaps.map(recap => "{2 * recap.turn + 1},{7 - 2 * recap.truth.level}")

  <svg class="line" viewBox="0 0 {2 * recaps.size} 8" preserveAspectRatio="none" aria-hidden="true">
    for y in [1, 3, 5, 7] { <line x2={2 * recaps.size} y1={y} y2={y}/> }
    <polyline points={@points.join(" ")}/>
  </svg>
}
