@import "stet/look";

@palette { color: #4f9fd8; gray: cool; buttons: ink }

/* It's always night here, so the page has no light theme. */
:root {
  --font-heading: "Iowan Old Style", "Palatino Linotype", Palatino, Georgia, serif;
  --radius: 10px;

  --night: #0a141d;
  --panel: #12222e;
  --raised: #1b3140;
  --rim: #2c4757;
  --bone: #f3e9d2;
  --faint: #9db3bf;
  --ink: #2a1d17;
  --food: #b9e37a;
  --craved: #ffd23e;
  --trick: #8fe3d9;

  --deep: #6495f5;
  --dreaming: #e9a3e0;
  --nearly-awake: #ffb238;
  --awake: #ff6b5a;
}

html, body, .dark { background: var(--night); color: var(--bone) }
dialog { background: var(--panel); color: var(--bone); border-color: var(--rim) }
h1, h2, h3, p { margin: 0 }
h2 { font: 700 1.2rem var(--font-heading) }

.deep { --stage: var(--deep) }
.dreaming { --stage: var(--dreaming) }
.nearly_awake { --stage: var(--nearly-awake) }
.awake { --stage: var(--awake) }

.panel { background: var(--panel); border-radius: 14px; padding: 12px 16px; min-width: 0 }
.note { color: var(--faint); font-size: 0.82rem; line-height: 1.35 }

/* A tooltip lets a click through to the move beneath it. On a phone, it wraps to fit beside a risk. */
.tip { pointer-events: none; box-shadow: 0 0 0 1px var(--rim) }
.tip [role="tooltip"] { display: block; max-width: 42vw }

/* The tables are short and sit in panels, so they do without a frame. */
.compact { --row-background: transparent; border: 0; background: none; box-shadow: none }
.compact :is(th, td) { height: auto; min-width: 0; padding: 3px 5px; border: 0; vertical-align: middle; font-size: 0.78rem }
.compact tr { --row-background: transparent }
.compact th { background: none; color: var(--faint); font-size: 0.68rem; font-weight: 500 }

/* Forced colors take away backgrounds and the color of text, but leave drawings as they are. So each
   sheet redraws its marks in the system's colors, pale cards get an edge, and the stages' names get
   swatches, since they're the key to the meter's ring and the chart's bars. */
@media (forced-colors: active) {
  .scrap { filter: drop-shadow(0 0 0.5px CanvasText) drop-shadow(0 0 0.5px CanvasText) }

  :is(.share, .lane)::before {
    content: "";
    forced-color-adjust: none;
    display: inline-block;
    width: 0.7em;
    height: 0.7em;
    margin-right: 0.25em;
    border: 1px solid CanvasText;
    background: var(--stage);
  }
}

@media (prefers-reduced-motion: reduce) {
  * { animation: none !important; transition: none !important }
}
