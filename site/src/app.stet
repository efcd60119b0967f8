// Let the Tyrant Sleep: a push-your-luck raid beside a sleeping tyrannosaur.
import widgets/dialog
import widgets/tooltips
import ./danger
import ./game
import ./guide { FieldGuide }
import ./haul { Haul }
import ./hindsight
import ./keyboard
import ./meter { Meter }
import ./moves { Moves }
import ./review { Review }
import ./scene { Scene }
import ./snatch { SnatchChooser }
import ./top_bar { TopBar }
import ./trail { Trail }
import ./trick_bar { TrickBar }
import ./verdict { Verdict }

// A night opens at the top of the page. If the window is too short for that, the top bar gives way.
task show_new_night {
  restart on game.raid_key

  if game.tonight.turns.size > 1 { return }

  // After a reload, the browser first puts the page back where it was.
  _ = await Window.next_frame()
  Window.scroll("html", 0, 0)
  Window.scroll_into_view("scene")
}

view Page() {
  <div class="dark game" on.keydown={keyboard.press(event)}>
    <TopBar/>
    <main tabindex="-1">
      <Scene tonight={game.tonight}/>
      if game.tonight.is_over() {
        recaps = hindsight.recaps(game.tonight)
        <Verdict recaps={recaps}/>
        <Review recaps={recaps}/>
      } else {
        <aside>
          <Meter guess={danger.reading(game.tonight)}/>
          <FieldGuide latest={game.tonight.latest().clue.sign}/>
        </aside>
        <Trail tonight={game.tonight}/>
        if game.current.edition.has_cravings { <TrickBar/> }
        <div class="tabletop"><Moves/><Haul/></div>
      }
    </main>
    <SnatchChooser/>
    <dialog.ConfirmDialog/>
    <tooltips.Tooltips popup_class="tip"/>
  </div>
}
