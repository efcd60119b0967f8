// The five chicks. Each fills with color as its share of the food comes home.
import ./editions { Edition, chicks }

pub view Nest(food: Int, edition: Edition) {
  live fed = edition.chicks_fed(food)
  live needed = edition.food_per_chick

  <span class="nest" role="img" aria-label="{@fed} of {chicks} chicks fed">
    for i in 0..chicks {
      share = (food - i * @needed).clamp(0, @needed)
      is_fed = i < @fed
      <span class="chick" class.fed={is_fed}>
        <Chick is_fed={is_fed}/>
        <span class="filling" style.height="{share * 100 / @needed}%">
          <Chick is_fed={is_fed}/>
        </span>
      </span>
    }
  </span>
}

view Chick(is_fed: Bool) {
  <svg viewBox="0 0 40 40" aria-hidden="true">
    <path
      fill="#ff8f4d"
      d="M16 9l-4-7 6 3 2-5 3 5 5-3-3 7ZM8 22l-8 5 8 5ZM32 22l8 5-8 5ZM11 40l4-5 3 5ZM22 40l3-5 4 5Z"
    />
    <path fill="#ffd66b" d="M20 7C34 7 41 37 20 37C-1 37 6 7 20 7Z"/>
    if is_fed {
      <path
        fill="none"
        stroke="#24150f"
        stroke-width="1.6"
        stroke-linecap="round"
        d="M12 19q2.5-4 5 0M23 19q2.5-4 5 0"
      />
      <path fill="#e8702a" d="M16 21h8l-4 5Z"/>
    } else {
      <path stroke="#24150f" stroke-width="4" stroke-linecap="round" d="M14 17h0M26 17h0"/>
      <path fill="#5a1a14" stroke="#e8702a" stroke-width="1.6" d="M20 19l5 5-5 6-5-6Z"/>
    }
  </svg>
}
