// The picture of tonight's raid, with a sentence that tells the latest turn.
import ./art/scenery { Burrow, Carcass, Fern, Land, Sky }
import ./art/tyrant { Tyrant }
import ./raid { Raid }
import ./words

pub view Scene(tonight: Raid) {
  live night = tonight.night
  live is_awake = tonight.outcome() == :woke_her

  <section class="scene night-{@night.name}" class.shaken={@is_awake} aria-label="The clearing">
    <svg
      key={@night}
      viewBox="0 0 960 420"
      preserveAspectRatio="xMidYMax slice"
      role="img"
      aria-label="A tyrannosaur {if @is_awake { "roars" } else { "sleeps" }} beside a carcass"
    >
      <Sky progress={1.0 - F64(tonight.turns_left()) / F64(@night.turns)}/>
      <Land/>
      <Burrow/>
      <Carcass/>
      <Fern x={184} y={366} size={0.85} color="#3d8a68"/>
      <Tyrant sign={tonight.latest().clue.sign} is_awake={@is_awake}/>
      <Fern x={950} y={440} size={1.1} color="#0a1c21"/>
    </svg>
    <p class="caption" role="status">{words.caption(tonight)}</p>
  </section>
}
