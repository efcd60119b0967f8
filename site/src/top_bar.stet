// The title, the nest, and the buttons that aren't moves.
import icons { Icon }
import widgets/dialog
import ./game
import ./nest { Nest }
import ./season { food_goal }

pub view TopBar() {
  <header>
    <h1>"Let the Tyrant Sleep"</h1>
    <div class="progress">
      <Nest food={game.current.food()}/>
      <p class="larder"><b>"{game.current.food()}"</b> " of {food_goal} food"</p>
    </div>
    <div class="tools">
      <button
        class="ghost icon"
        aria-label="New season"
        data-tip="New season"
        on.click={start_over()}
      >
        <Icon name={icons.rotate_ccw}/>
      </button>
    </div>
  </header>
}

action start_over() {
  skip if running

  detail = "This season's food will be lost."
  if game.current.is_over()
      or await dialog.confirm(
        "Start a new season?",
        detail: detail,
        accept: "Start over",
        is_destructive: true,
      ) {
    game.begin_season()
  }
}
