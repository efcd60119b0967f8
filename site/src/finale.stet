// The end of the season: who was fed, and what each night brought home.
import fields
import extra/data_table
import widgets/dialog

import ./best_score
import ./game
import ./nest { Nest }
import ./new_season
import ./raid { Raid }

pub data Entry { night: Text, ending: Text, food: Int }
pub Entry is fields.Fields

fn entry_for(played: Raid) -> Entry {
  ending = if played.outcome() == :home { "Safe home" } else { "Woke her" }
  Entry { night: played.night.title, ending, food: played.food_banked() }
}

table headline(fed: Int) -> Str {
  0    => "A hungry season"
  1    => "One chick is well fed"
  2    => "Two chicks are well fed"
  3    => "Three chicks are well fed"
  4    => "Four chicks are well fed"
  else => "The whole nest is fed!"
}

pub view Finale(on.close) {
  live food = game.current.food()
  live table = data_table.table(game.current.raids().map(entry_for), entry => entry.night, [
    data_table.column("night", "Night", sortable: false),
    data_table.column("ending", "Ending", sortable: false),
    data_table.column("food", "Food", sortable: false, numeric: true),
  ])

  <dialog.Dialog aria-label="Your season" on.close={on.close()}>
    <div class="finale">
      <Nest food={@food} edition={game.current.edition}/>
      <h2>{headline(game.current.edition.chicks_fed(@food))}</h2>
      <p class="score">
        "You brought home {@food} food."
        if best_score.to_beat is some(best) {
          if @food > best { " That beats your best of {best}!" } else { " Your best is {best}." }
        }
      </p>
      <data_table.Table table={@table} label="The five nights" cards={false} class="compact"/>
      <footer>
        <button autofocus on.click={on.close()}>"Close"</button>
        <button class="primary" on.click={new_season.begin()}>"Play again"</button>
      </footer>
    </div>
  </dialog.Dialog>
}
