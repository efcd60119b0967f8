// The optional danger meter. It's given the estimate, and nothing else.
import icons { Icon }
import ./estimate { Estimate }
import ./preferences
import ./sleep { sleeping_stages }

pub view Meter(guess: Estimate) {
  <section class="panel meter">
    <header>
      <h2>"Danger meter"</h2>
      <input
        type="checkbox"
        role="switch"
        aria-label="Show the danger meter"
        checked={preferences.shows_meter}
        on.change={preferences.toggle_meter()}
      />
    </header>
    if preferences.shows_meter {
      <div class="reading">
        <Dial guess={guess}/>
        <ul>
          for stage in sleeping_stages {
            <li class="share {stage.name}">"{stage.label} " <b>{guess.percent_text(stage)}</b></li>
          }
        </ul>
      </div>
      <p class="note">"It can't peek. It knows only the signs and noises that you've witnessed."</p>
    } else {
      <div class="instinct">
        <Icon name={icons.eye_off}/>
        <p>
          "You're going by instinct. After the raid, you'll see what the meter would have said."
        </p>
      </div>
    }
  </section>
}

// The ring is shared out among the stages, and the eye opens as the danger grows.
view Dial(guess: Estimate) {
  live opening = 0.04 + 0.15 * guess.chance(:dreaming) + 0.96 * guess.chance(:nearly_awake)

  <svg viewBox="-60 -60 120 120" aria-hidden="true">
    for stage in sleeping_stages {
      <circle
        class="arc {stage.name}"
        r="51"
        pathLength="100"
        transform="rotate(-90)"
        stroke-dasharray="{guess.percent(stage)} 100"
        stroke-dashoffset={-guess.percent_deeper_than(stage)}
      />
    }
    <g class="eye" style.scale="1 {@opening}">
      <path fill="#ffd23e" d="M-33 0Q0-44 33 0Q0 44-33 0Z"/>
      <ellipse rx="5.5" ry="19" fill="#1a0a0c"/>
    </g>
  </svg>
}
