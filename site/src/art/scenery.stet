// The clearing, from the sky down to the ferns. The picture is 960 by 420.
import math { tau }
import random

data Star { x: Int, y: Int, radius: F64 }

const stars = scatter_stars()

fn scatter_stars() -> List<Star> {
  var dice = random.new(66)
  List.filled_by(70, _ => Star {
    x: dice.below(960),
    y: dice.below(230),
    radius: 0.4 + dice.float(),
  })
}

// `progress` runs from 0 at dusk to 1 at dawn. The moon crosses the sky, and the east lightens.
pub view Sky(progress: F64) {
  live moon_x = 270.0 + 370.0 * progress
  live moon_y = 165.0 - 30.0 * (progress * tau / 2.0).sin()

  <defs>
    <linearGradient id="sky" x2="0" y2="1">
      <stop class="zenith" offset="0"/>
      <stop class="horizon" offset="1"/>
    </linearGradient>
    <linearGradient id="dawn" x2="0" y2="1">
      <stop offset="0.1" stop-color="#a05a8c" stop-opacity="0"/>
      <stop offset="0.9" stop-color="#ffab6b"/>
    </linearGradient>
    <radialGradient id="halo">
      <stop offset="0.2" stop-color="#fdf3cf" stop-opacity="0.35"/>
      <stop offset="1" stop-color="#fdf3cf" stop-opacity="0"/>
    </radialGradient>
  </defs>
  <rect width="960" height="310" fill="url(#sky)"/>
  <g class="heavens">
    for i, star in stars key i {
      <circle class="star" cx={star.x} cy={star.y} r={star.radius}/>
    }
    <g class="moon" style.translate="{@moon_x}px {@moon_y}px">
      <circle r="95" fill="url(#halo)"/>
      <circle r="27" fill="#fdf3cf"/>
      <path d="M-9-8h0M10 5h1M-5 13h0" stroke="#e6d8ab" stroke-width="9" stroke-linecap="round"/>
    </g>
  </g>
  <rect
    class="dawn"
    width="960"
    height="310"
    fill="url(#dawn)"
    opacity={progress * progress * progress}
  />
}

pub view Land() {
  <path
    class="far"
    d="M0 236L60 204L104 222L168 160L182 166L198 158L270 232L330 210L400 244L470 214L560 240L700 196L820 226L900 180L960 206V320H0Z"
  />
  <path class="lava" d="M168 160l14 6 16-8-8 16-4 22-6-18-8 8Z"/>
  <path class="near" d="M0 262Q90 236 190 266T400 268T640 258T960 250V330H0Z"/>
  for (x, size) in [
    (28, 1.5), (92, 1.05), (268, 0.6), (312, 0.8), (392, 0.55), (868, 1.6), (936, 1.9),
  ]
      key x {
    <Conifer x={x} size={size}/>
  }
  <path fill="#17363a" d="M0 304Q200 286 440 300T960 292V420H0Z"/>
  <ellipse cx="470" cy="368" rx="430" ry="52" fill="#28504d" opacity="0.7"/>
  for (x, size) in [(168, 0.8), (250, 0.55), (420, 0.7)] key x {
    <Fern x={x} y={310} size={size} color="#1c4a47"/>
  }
  <path
    class="tufts"
    d="M150 408l-3-9m7 9l2-12m3 12l6-8M452 404l-4-9m8 9l1-12m4 12l6-8M540 394l-3-7m7 7l2-9M300 412l-3-8m7 8l3-10"
  />
}

view Conifer(x: Int, size: F64) {
  <path
    class="conifer"
    transform="translate({x} 300) scale({size})"
    d="M0 0V-124M-14-126q14 14 28 0M-24-118q24 20 48 0M-31-107q31 22 62 0M-34-94q34 20 68 0M-26-79q26 12 52 0"
  />
}

pub view Fern(x: Int, y: Int, size: F64, color: Literal) {
  <g transform="translate({x} {y}) scale({size})" fill={color}>
    for angle in [-60, -34, -9, 11, 36, 62] {
      <path
        transform="rotate({angle}) scale({if angle < 0 { -0.62 } else { 0.62 }} 1)"
        d="M-1 0l-1-14-10-8 9-1-11-11 11 1-9-13 10 3-7-14 9 5-4-14 8 7-1-14 6 8 10-15-2 17 8-3-9 12 11-1-13 10 13 1-15 8 13 3-15 6 12 4-14 4 0 13Z"
      />
    }
  </g>
}

pub view Burrow() {
  <path fill="#3b3a3a" d="M-10 384V306C30 280 100 290 128 336Q140 366 158 384Z"/>
  <path fill="#2c5c4c" d="M-10 306C30 280 100 290 124 330C90 304 40 300-10 322Z"/>
  <ellipse cx="72" cy="386" rx="74" ry="11" fill="#ffb85c" opacity="0.16"/>
  <path fill="#24150f" d="M20 384C16 314 114 314 112 384Z"/>
  <path fill="#70401d" d="M30 384C30 330 102 330 102 384Z" opacity="0.6"/>
  <Fern x={34} y={298} size={0.6} color="#2f6e58"/>
}

// What's left of a triceratops.
pub view Carcass() {
  <ellipse cx="326" cy="352" rx="92" ry="8" fill="#061015" opacity="0.45"/>
  <path fill="#7d2c35" d="M302 350q4-34 40-36q40-4 62 36Z"/>
  <path
    class="ribs"
    d="M300 316Q350 284 408 346M318 308q-14 20-6 42M336 304q-14 22-6 46M354 306q-12 20-5 44M371 314q-10 16-4 36M387 326q-7 10-3 24"
  />
  <path fill="#b3ab96" d="M280 322l-4-14 8-3 2-10 9 1 6-7 7 6 9 1-1 10 5 8-7 8-2 24Z"/>
  <path fill="#d9d0b8" d="M238 352q-2-14 10-20l-3-16 13 11 10-5-18-30 30 24q24 0 26 22l-8 14Z"/>
  <path d="M280 331h1M255 340h0" stroke="#1c2a2c" stroke-width="8" stroke-linecap="round"/>
}
