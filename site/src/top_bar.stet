// The title, any news of a lost save, the nest, and the buttons that aren't moves.
import icons { Icon }
import widgets/dialog
import ./game
import ./help { Help }
import ./lost_save { LostSave }
import ./nest { Nest }
import ./new_season
import ./preferences

pub view TopBar() {
  var shows_help = false

  <header>
    <h1>"Let the Tyrant Sleep"</h1>
    <LostSave/>
    <div class="progress">
      <Nest food={game.current.food()} edition={game.current.edition}/>
      <p class="larder">
        <b>"{game.current.food()}"</b> " of {game.current.edition.food_goal()} food"
      </p>
    </div>
    <div class="tools">
      <button class="ghost" aria-label="How to play" on.click={@shows_help = true}>
        <Icon name={icons.circle_question_mark}/>
        <span class="wide-only">"How to play"</span>
      </button>
      <button
        class="ghost icon"
        aria-label="Sound"
        data-tip="Sound"
        aria-pressed={preferences.has_sound}
        on.click={preferences.toggle_sound()}
      >
        <Icon name={if preferences.has_sound { icons.volume_2 } else { icons.volume_x }}/>
      </button>
      <button
        class="ghost icon"
        aria-label="New season"
        data-tip="New season"
        on.click={start_over()}
      >
        <Icon name={icons.rotate_ccw}/>
      </button>
    </div>
  </header>
  if @shows_help { <Help on.close={@shows_help = false}/> }
}

action start_over() {
  skip if running

  detail = "This season's food will be lost."
  if game.current.is_over()
      or await dialog.confirm(
        "Start a new season?",
        detail: detail,
        accept: "Start over",
        is_destructive: true,
      ) {
    new_season.begin()
  }
}
