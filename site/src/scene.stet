// The picture of tonight's raid, with a sentence that tells the latest turn.
import ./art/glyphs { CravingStar }
import ./art/scavenger { Scavenger }
import ./art/scenery { Burrow, Carcass, Fern, Land, Sky }
import ./art/tyrant { Tyrant }
import ./art/weather { Comet, Fireflies, Fog, Rain, Veil }
import ./cards { Pile }
import ./nights { Night }
import ./raid { Raid }
import ./words

pub view Scene(tonight: Raid) {
  live night = tonight.night
  live sign = tonight.latest().clue.sign
  live is_awake = tonight.outcome() == :woke_her

  <section
    id="scene"
    class="scene night-{@night.name}"
    class.shaken={@is_awake}
    aria-label="The clearing"
  >
    <hgroup>
      <h2>"Night {@night.number()} of {Night.all.size} · {@night.title}"</h2>
      <p>{words.forecast(@night)}</p>
      if not tonight.cravings.is_empty() {
        <p class="cravings">
          <CravingStar/>
          " The chicks crave {words.card_names(tonight.cravings)}."
        </p>
      }
    </hgroup>
    <svg
      key={@night}
      viewBox="0 0 960 420"
      preserveAspectRatio="xMinYMax slice"
      role="img"
      aria-label="A tyrannosaur {if @is_awake { "roars" } else { "sleeps" }} beside a carcass"
    >
      <Sky progress={1.0 - F64(tonight.turns_left()) / F64(@night.turns)}/>
      if @night == :comet { <Comet/> }
      <Land/>
      <Burrow/>
      <Carcass/>
      <Fern x={184} y={366} size={0.85} color="#3d8a68"/>
      <Tyrant sign={@sign} is_awake={@is_awake}/>
      <Veil is_drawn={@sign is none and not @is_awake}/>
      if @night == :rain { <Rain/> }
      if @night == :fog { <Fog/> }
      if @night == :midsummer { <Fireflies/> }
      <Thief tonight={tonight}/>
      <Fern x={950} y={440} size={1.1} color="#0a1c21"/>
    </svg>
    <p class="caption" role="status">{words.caption(tonight)}</p>
  </section>
}

const burrow_x = 68

table pile_x(pile: Pile) -> Int {
  :ferns   => 200
  :carcass => 300
  :jaws    => 392
}

// The scavenger stands at the pile that it last drew from, and each step takes it an equal part of
// the way home. If she wakes, it bolts.
fn thief_x(tonight: Raid) -> Int {
  if tonight.is_over() { return burrow_x }
  start = pile_x(tonight.finds.last()?.card.pile else :ferns)
  start - (start - burrow_x) * tonight.steps_taken / tonight.steps_needed()
}

view Thief(tonight: Raid) {
  live turn = tonight.latest()
  live has_bolted = tonight.outcome() == :woke_her
  live load =
    tonight.finds.filter(find => find.is_carried and not @has_bolted).map(find => find.card)

  <g class="thief" style.translate="{thief_x(tonight)}px 398px">
    // There's a ring for each point of noise. The key makes them spread afresh on every turn.
    <g key={tonight.turns.size}>
      for ring in 0..@turn.clue.noise { <circle class="ring" cy="-30" r={60 + 45 * ring}/> }
    </g>
    <Scavenger
      load={@load}
      is_crouching={@turn.deed == :kept_still or @has_bolted}
      is_leaving={tonight.is_leaving() and not tonight.is_over()}
    />
  </g>
}
