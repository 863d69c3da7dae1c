@import "stet/look";

@palette { color: #e8b64c; gray: neutral }

/* Colored light needs a dark room, so the page is dark whatever the device prefers. */
:root {
  --night: #0e0c11;
  --stone: #19161d;
  --edge: #332d3a;
  --ink: #ece4d6;
  --faint: #a79eab;
  --gilt: #e8b64c;
  --font-heading: "Iowan Old Style", "Palatino Linotype", Palatino, Georgia, "Liberation Serif", serif;
  background: var(--night);
}

body, .page { background: var(--night); color: var(--ink) }
h1, h2, h3, p { margin: 0 }
h1, h2, h3 { font-family: var(--font-heading); font-weight: 500; letter-spacing: 0 }
h1 { font-size: 1.6rem; color: var(--gilt); white-space: nowrap }
h2 { font-size: 1.45rem }
h3 { font-size: 1.15rem }

/* The picture is as wide as it can be without running off the bottom of the window. */
.page {
  --left: clamp(18rem, 23.5vw, 23rem);
  --picture: max(26rem, (100dvh - 8.25rem) * 5 / 6);
  --right: clamp(19rem, 26vw, 25rem);
  max-width: calc(var(--left) + var(--picture) + var(--right) + 6rem);
  margin: auto;
  padding: 0 1.5rem 1rem;
}

.masthead { display: flex; align-items: center; gap: 0 1.5rem; min-height: 4rem }
.masthead nav { display: flex; gap: 0.25rem; margin-inline: auto }

.masthead nav button {
  display: grid;
  justify-items: center;
  gap: 0.15rem;
  padding: 0.35rem 0.8rem;
  border-radius: 0.5rem;
  color: var(--faint);
  font: 1rem/1.2 var(--font-heading);
  text-align: center;
  white-space: nowrap;
}

.masthead nav button:hover { color: var(--ink) }
.masthead nav button[aria-current="true"] { background: #272230; color: var(--ink) }

main {
  display: grid;
  grid-template:
    "case nave sorting" auto
    "lantern nave sorting" 1fr
    / var(--left) minmax(0, 1fr) var(--right);
  justify-content: center;
  align-items: start;
  gap: 1rem 1.5rem;
}

main > section { display: grid; gap: 0.6rem; min-width: 0 }
.case { grid-area: case }
.nave { grid-area: nave }
.story { color: var(--faint); font: italic 1.02rem/1.35 var(--font-heading) }

.scene { position: relative; user-select: none; -webkit-tap-highlight-color: transparent }
.scene canvas { display: block; width: 100%; height: auto; border-radius: 0.75rem }
#old-scene, #marks { position: absolute; inset: 0 }
#marks { touch-action: manipulation }
#marks.on-pane { cursor: pointer }

.caption { position: absolute; left: 2.5%; color: var(--faint); font: italic 0.85rem/1.15 var(--font-heading); pointer-events: none }
.caption b { display: block; color: var(--ink); font-style: normal; font-weight: 500 }
.of-window { top: 2% }
.of-floor { top: 53.5% }

.panel { padding: 0.85rem 1rem 1rem; border: 1px solid var(--edge); border-radius: 0.75rem; background: var(--stone) }
main header { display: flex; align-items: center; justify-content: space-between; gap: 0.75rem }
.panel footer { display: flex; gap: 0.5rem }
.panel footer button { flex: 1 }
.hint { color: var(--faint); font-size: 0.85rem; line-height: 1.35 }

/* The ledger */

/* The buttons share the name's line. In a wide font their words wrap, and the line gets no taller. */
.case > header { gap: 0.15rem }
.case > header > h2 { margin-right: auto; font-size: 1.35rem; white-space: nowrap }
.case > header > button { flex: 0 1 auto; padding: 0 0.3rem; line-height: 1; white-space: normal }

.ledger { display: grid; gap: 0.4rem; margin: 0; padding-left: 0.8rem; border-left: 2px solid #6b5628 }
.ledger dt { color: var(--ink); font: 1rem/1.25 var(--font-heading) }
.ledger dd { margin: 0; color: var(--faint); font-size: 0.84rem; line-height: 1.3 }
.ledger b { font-weight: 600 }
.ledger b span { color: color-mix(in srgb, currentColor 75%, white) }

/* The lantern */

/* Under the longest ledger, this leaves room for the forecast's ranges on a screen 800 high. */
.lantern { grid-area: lantern; --slot: clamp(6rem, 100dvh - 44rem, 10rem); gap: 0.4rem }
.lighting { display: flex; align-items: center; gap: 0.5rem; height: 3rem }
.lighting .hint { flex: 1; font-size: 0.78rem; line-height: 1rem }
.lighting button { flex: none; padding-inline: 0.6rem }
.lamps-left { display: flex; align-items: center; gap: 0.1rem; font-size: 0.9rem }
.flame { display: flex; color: var(--gilt) }
.flame:last-of-type { margin-right: 0.3rem }
.flame svg { fill: currentColor }
.flame.spent { color: #5a5262 }
.flame.spent svg { fill: none }

.shutters { display: grid; grid-template-columns: repeat(8, minmax(0, 1fr)); gap: 0.3rem; margin-inline: -0.25rem }
.shutter { grid-template-columns: 100%; gap: 0.3rem; justify-items: center }
.shutter small { color: var(--faint); font-size: 0.62rem; letter-spacing: -0.02em }

.slot {
  position: relative;
  width: 100%;
  height: var(--slot);
  border-radius: 0.35rem;
  background:
    repeating-linear-gradient(to top, transparent 0 calc(25% - 1px), var(--stone) 0 25%),
    color-mix(in srgb, currentColor 17%, var(--night));
}

.slot:hover { background-color: color-mix(in srgb, currentColor 27%, var(--night)) }
.slot:has(:focus-visible) { outline: 2px solid var(--ink); outline-offset: 1px }

.beam {
  position: absolute;
  inset: auto 0 0;
  min-height: 0.45rem;
  border-top: 0.25rem solid #fffd;
  border-radius: 0.35rem;
  background: currentColor;
  box-shadow: 0 0 0.9rem color-mix(in srgb, currentColor 60%, transparent);
  transition: height 0.12s;
}

/* The slider itself is invisible, and covers the slot. */
.slot input {
  position: absolute;
  inset: 0;
  width: 100%;
  height: 100%;
  min-height: 0;
  margin: 0;
  writing-mode: vertical-lr;
  direction: rtl;
  opacity: 0;
  cursor: ns-resize;
  touch-action: none;
}

.slot svg { position: absolute; inset: 0.6rem 0 auto; margin: auto; color: var(--faint) }
.jammed .slot { background: repeating-linear-gradient(-45deg, #28232e 0 5px, #1b1820 0 10px) }
.jammed .beam { border-top-color: #6d6575 }
.jammed input { cursor: not-allowed }

/* The forecast is dashed, hatched and in italics, so that it isn't taken for the meter's work. */

.forecast { display: grid; padding-top: 0.2rem; border-top: 1px dashed #6d6575; font-size: 0.76rem; line-height: 1.05rem }
.forecast button { display: flex; flex: 1; justify-content: start; gap: 0.2rem; min-height: 1.5rem; font: italic 1rem var(--font-heading) }
.forecast ul { margin: 0; padding: 0; list-style: none }
.forecast li { position: relative; margin: 0 }
.forecast .hint { margin-block: 0.5rem 0.25rem; font-size: inherit }
.sure-count { font-size: 0.85rem; font-style: italic }

.scale, .ranges li { display: grid; grid-template-columns: 6.6rem 2.2rem 1fr; gap: 0.3rem }
.scale { color: var(--faint); font-style: italic }
#ranges { grid-column: span 2 }
.ranges i { text-align: right; white-space: nowrap }
.ticks, .track { position: relative }
.ticks span { position: absolute; display: flex; justify-content: center; width: calc(100% / 13); font-size: 0.65rem }
.track { border-right: 1px solid var(--edge); background: linear-gradient(to right, var(--edge) 1px, transparent 0) 0 / calc(100% / 13) }

.track span {
  position: absolute;
  inset-block: 0.18rem;
  border: 1px dashed var(--ink);
  border-radius: 0.15rem;
  background: repeating-linear-gradient(-45deg, #ece4d699 0 1px, transparent 0 3px);
}

.prospects li { display: grid; grid-template-columns: 1fr 2rem; gap: 0.2rem }
.prospects i { color: var(--gilt); font-weight: 600; text-align: right; white-space: nowrap }
.prospects .cannot i { color: #ff9d8f }
.prospects .sure, .prospects .sure i { color: var(--faint); font-weight: 400 }

/* The tabs over the picture */

/* No tab is ever cut off. When room is short, each spectrum goes above its name, and then the row wraps. */
.nave [role="tablist"] { flex-wrap: wrap; justify-content: center; gap: 0.25rem; border: 0 }
.nave [role="tab"] { flex: 1 0 min-content; flex-wrap: wrap; align-content: center; gap: 0 0.45rem; max-width: max-content; padding: 0.15rem min(0.6rem, 2%) }
.nave [role="tabpanel"] { margin: 0; padding: 0 }
.spectrum { display: inline-flex; flex: none; align-items: end; gap: 1px; height: 0.9rem }
.spectrum span { width: 2px; min-height: 1px; background: currentColor }

/* Sorting */

.sorting { grid-area: sorting }
.tally { font-size: 0.9rem }
svg.mark { flex: none; width: 1.05rem; height: 1.05rem; fill: currentColor }

.palette { display: flex; gap: 0.3rem }
.palette button { flex: 1; gap: 0.25rem; min-width: 0; height: 2.5rem; padding: 0 }
.palette button small { color: inherit; font-size: 0.75rem; font-variant-numeric: tabular-nums }
.palette button[aria-pressed="true"] { border-color: var(--ink); background: var(--ink); color: var(--night) }

/* The notebook */

.notebook { display: grid; gap: 0.55rem; margin-block: 0.2rem }
.ring { display: flex; gap: 3px }
.row-names, button.entry { display: grid; grid-template-rows: 1.75rem; grid-auto-rows: 1.2rem; gap: 1px }
.row-names { flex: none; align-items: center; width: 3.7rem; color: var(--faint); font-size: 0.72rem }
.row-names b { color: var(--ink); font: 0.88rem var(--font-heading) }

button.entry { flex: 1; min-width: 0; padding: 0; border-radius: 0.9rem 0.9rem 0.2rem 0.2rem; overflow: hidden }
button.entry { grid-template-columns: 100%; align-items: stretch; justify-items: stretch }
button.entry.pointed { outline: 2px solid white; outline-offset: 0 }
.entry .pane, .patch { display: grid; place-items: center; color: white; font-size: 0.74rem; font-weight: inherit; line-height: 1 }
.patch.pale { color: black }
/* A contrast theme would recolor the shape and not its disk, so this keeps both of its own colors. */
.entry .mark { width: 1.2rem; height: 1.2rem; margin-top: 0.1rem; padding: 0.16rem; border-radius: 50%; background: #120f15; color: white; forced-color-adjust: none }

/* The verdict */

.rating { display: flex; gap: 0.1em; color: #5a5262; font-size: 1.25rem }
.rating span { display: flex }
.rating svg { width: 1em; height: 1em }
.rating .won { color: var(--gilt) }
.rating .won svg { fill: currentColor }
nav .rating { font-size: 0.7rem }

#verdict { outline: none }
.remark { font: italic 1rem/1.3 var(--font-heading) }
.outcome { border-color: #6b5628 }
.parting ul { margin: 0.2rem 0 0; padding-left: 1.1rem }
.parting b { color: var(--ink); font-weight: inherit }

/* The curves */

.curves, .curves [role="tabpanel"] { display: grid; gap: 0.4rem; min-width: 0; margin: 0; padding: 0 }
.curves h3 { margin-block: 0.3rem -0.4rem }
.curves [role="tablist"] { gap: 0 }
.curves [role="tab"] { flex: 1; justify-content: center; padding-inline: 0.3rem }
.curves figure { display: grid; gap: 0.15rem; margin: 0 }
.curves figcaption { display: flex; align-items: center; gap: 0.4rem; margin: 0; color: var(--ink); font: 0.95rem/1.2 var(--font-heading) }
/* The readings go before the names, where they line up. The rim shows a black patch on the dark panel. */
.curves .mark, .curves .patch { order: -1 }
.curves .patch { flex: none; width: 2rem; height: 1.3rem; border: 1px solid #5a5262; border-radius: 0.25rem; font: 600 0.85rem/1 var(--font-sans) }
.curves figcaption small { flex: none; margin-left: auto; color: var(--faint); font: 0.75rem var(--font-sans) }
.percents { display: grid; grid-template-columns: repeat(8, 1fr); color: var(--faint); font-size: 0.68rem; line-height: 1; text-align: center }
.percents .changed { color: white; font-weight: 600 }
.curves canvas { display: block; width: 100%; height: auto; border-radius: 0.3rem }

/* Dialogs */

dialog { border: 1px solid var(--edge); background: var(--stone); color: var(--ink) }
dialog.help { width: min(44rem, 100vw - 2rem); max-width: none }
.help h2 { color: var(--gilt); outline: none }
.help > * + * { margin-top: 0.8rem }
.help ol { display: grid; gap: 0.5rem; margin-bottom: 0; padding-left: 1.2rem }
.help dl.shortcuts { font-size: 0.85rem }
.by-hand > * + * { margin-top: 0.8rem }
.by-hand textarea { min-height: 0; resize: none; word-break: break-all }
.toast { border: 1px solid var(--edge); background: var(--stone); color: var(--ink) }

/* On a tablet, the picture stays in view while the panels scroll beside it. */
@media (width < 68rem) {
  .masthead { flex-wrap: wrap; justify-content: space-between; padding-block: 0.6rem }
  .masthead nav { order: 1; width: 100%; justify-content: center }

  main {
    grid-template:
      "nave case" auto
      "nave lantern" auto
      "nave sorting" 1fr
      / minmax(0, max(20rem, (100dvh - 4rem) * 5 / 6)) 20rem;
  }

  .nave { position: sticky; top: 0 }
  .lantern { --slot: clamp(6rem, 17dvh, 10rem) }
}

/* On a phone there's one column, and once a lamp is lit, the marks stay under the thumb. */
@media (width < 44rem) {
  html { scroll-padding-bottom: 4rem }
  .page { padding: 0 0.75rem 4.5rem }
  h1 { font-size: 1.35rem }
  .masthead { column-gap: 0.5rem }
  .masthead nav { justify-content: space-between; gap: 0 }
  .masthead nav button { padding-inline: min(0.4rem, 1.6%); font-size: 0.9rem }
  .masthead nav .article { display: none }

  main { grid-template: "nave" "case" "lantern" "sorting" / minmax(0, 1fr) }
  main:has(.outcome) { grid-template-areas: "nave" "lantern" "sorting" "case" }
  .nave { position: static }
  .nave [role="tablist"] { gap: 0 }
  .nave [role="tab"] { flex-direction: column; gap: 0.15rem; height: auto; padding: 0.3rem min(0.5rem, 2%) }

  .case > header { gap: 0.75rem }
  .toasts { --toasts-inset: auto 0.75rem 4.25rem auto }

  .has-evidence .palette {
    position: fixed;
    inset: auto 0 0;
    z-index: 1;
    padding: 0.5rem 0.75rem;
    border-top: 1px solid var(--edge);
    background: var(--stone);
  }
}
