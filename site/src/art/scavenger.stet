// The player, a small feathered thief. It stands at the origin and faces right.
import ../cards { Card }
import ./scraps { Scrap }

pub view Scavenger(load: [Card], is_crouching: Bool, is_leaving: Bool) {
  <g class="scavenger" class.leaving={is_leaving}>
    <ellipse cy="1" rx="26" ry="4" fill="#061015" opacity="0.5"/>
    <path class="legs" d="M-5-20l-6 10 4 10h8M5-20l-1 10 6 10h8"/>
    <g class="torso" class.crouching={is_crouching}>
      // The load is stacked in pairs on its back.
      for i, card in load key card {
        <g class="carried" transform="translate({-27 + i % 2 * 15} {-60 - i * 6}) scale(0.65)">
          <Scrap card={card}/>
        </g>
      }
      <path fill="#ff8f4d" d="M-36-32l-24-16 6 11-12 1 11 6-7 7ZM17-56l-9-12 10 4 1-10 7 14Z"/>
      <path
        fill="#ffd66b"
        d="M-46-35Q-20-32-8-40Q6-44 13-40C10-62 32-64 35-53L47-48Q44-41 27-41C24-10-10-8-20-23Z"
      />
      <path fill="#ff8f4d" d="M12-32Q6-16-12-21l6-4-7-3Q0-36 12-32Z"/>
      <circle cx="26" cy="-51" r="5" fill="#fff"/>
      <circle cx="27.5" cy="-51" r="2.8" fill="#24150f"/>
    </g>
  </g>
}
