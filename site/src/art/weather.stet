// What sets each night's picture apart.

pub view Comet() {
  <defs>
    <linearGradient id="comet-tail">
      <stop offset="0" stop-color="#fff1c4"/>
      <stop offset="1" stop-color="#ff7a59" stop-opacity="0"/>
    </linearGradient>
  </defs>
  <g class="comet" transform="translate(660 118) rotate(-17)">
    <circle r="46" fill="url(#halo)"/>
    <path d="M0-8L290-34V30L0 8Z" fill="url(#comet-tail)" opacity="0.45"/>
    <path d="M0-6L240-5V3L0 6Z" fill="url(#comet-tail)"/>
    <circle r="8" fill="#fffbea"/>
  </g>
}

pub view Rain() {
  <defs>
    <pattern id="raindrops" width="110" height="140" patternUnits="userSpaceOnUse">
      <path
        d="M8 6v24M37 72v18M61 24v20M82 104v28M99 52v16M22 112v16"
        stroke="#bfe0f0"
        stroke-width="1.2"
      />
    </pattern>
  </defs>
  <g transform="skewX(-12)">
    <rect class="rain" y="-140" width="1100" height="560" fill="url(#raindrops)"/>
  </g>
}

pub view Fog() {
  for (x, y) in [(120, 280), (420, 250), (560, 410), (840, 230)] key x {
    <ellipse class="fog" cx={x} cy={y} rx="320" ry="64" fill="url(#mist)"/>
  }
}

pub view Fireflies() {
  for i in 0..18 {
    <circle
      class="firefly"
      cx={30 + i * 197 % 900}
      cy={190 + i * i * 31 % 190}
      r="2"
      style.animation-delay="{-i * 370}ms"
    />
  }
}

// This drifts over her on a turn whose sign is missed.
pub view Veil(is_drawn: Bool) {
  <defs>
    <radialGradient id="mist">
      <stop class="mist" offset="0.45"/>
      <stop class="mist" offset="1" stop-opacity="0"/>
    </radialGradient>
  </defs>
  <ellipse
    class="veil"
    class.drawn={is_drawn}
    cx="690"
    cy="300"
    rx="380"
    ry="210"
    fill="url(#mist)"
  />
}
