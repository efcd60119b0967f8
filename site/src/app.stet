// Let the Tyrant Sleep: a push-your-luck raid beside a sleeping tyrannosaur.
import ./game
import ./haul { Haul }
import ./moves { Moves }
import ./scene { Scene }

view Page() {
  <div class="dark game">
    <header>
      <h1>"Let the Tyrant Sleep"</h1>
      <p class="larder">"{game.current.food()} of 200 food"</p>
    </header>
    <main>
      <Scene tonight={game.tonight}/>
      if game.tonight.is_over() {
        <button on.click={game.begin_next_night()}>"Next night"</button>
      } else {
        <div class="tabletop"><Moves/><Haul/></div>
      }
    </main>
  </div>
}
