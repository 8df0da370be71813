@import "stet/look";

@palette { color: #e0a63e; gray: cool }

/* The panels grow and shrink with the table, so that they always fit in the corners around it. */
:root {
  --font-size: clamp(10px, min(1.7vh, 1.06vw), 18px);
  --font-heading: "Iowan Old Style", Palatino, "Palatino Linotype", Georgia, serif;
  --brass: #e0b560;
  --panel-width: 16rem;
  --panel-margin: 0.8rem;
  font-size: var(--font-size);
}

body { margin: 0; }
main { position: fixed; inset: 0; color: #e9e2d4; background: #0b1418; user-select: none; }
.tabletop { position: absolute; inset: 0; }
canvas { position: absolute; width: 100%; height: 100%; touch-action: none; outline-offset: -3px; cursor: crosshair; }

main > section {
  position: absolute;
  display: grid;
  grid-template-columns: 100%;
  gap: 0.6rem;
  width: var(--panel-width);
  margin: var(--panel-margin);
  padding: 0.8rem;
  border-radius: 0.9rem;
  background: #0b1418cc;
}

h2 { margin: 0; font-size: 1.15rem; font-weight: 500; color: var(--brass); }
p { margin: 0; line-height: 1.35; }
button { min-height: 2.2rem; padding: 0 0.5rem; font-size: 0.93rem; }
.muted { font-size: 0.9rem; }
.segmented { display: flex; }
.segmented > button { flex: 1; min-width: 0; padding: 0; }
.alert { position: absolute; top: 45%; left: 50%; translate: -50%; }

.choices { display: grid; grid-template-columns: repeat(3, 1fr); gap: 0.3rem; }
.choices > button, .gallery header > button { border-color: #ffffff1c; background: #ffffff0a; }
.choices > button:hover, .gallery header > button:hover { background: #ffffff1c; }
main button[aria-pressed="true"] { color: #1d1404; background: var(--brass); }
main button[aria-pressed="true"]:hover { background: #ecc77c; }

/* The panels' headers. In the motor's, the buttons give way to the words. */
main > section > header { display: flex; gap: 0.2rem; align-items: center; }
main > section > header h2 { flex: 1; }
.gallery h1 { flex: 1; margin: 0; font-size: 1.9rem; font-weight: 500; line-height: 1.05; color: var(--brass); }
.gallery header > button { flex: none; flex-direction: column; gap: 0.1rem; width: 3rem; height: 3.3rem; padding: 0; }
.motor header { gap: 0; }
.motor hgroup { flex: 1 0 auto; margin: 0; padding-right: 0.2rem; }
.motor hgroup > * { margin: 0; line-height: 1.05; white-space: nowrap; }
.motor header > button { flex: 0 1 auto; min-width: 0; padding: 0; touch-action: manipulation; }

.gallery { top: 0; left: 0; }
.caption { overflow-wrap: anywhere; }

.motor { bottom: 0; left: 0; }
.motor .choices { grid-template-columns: repeat(4, auto); }
.motor .choices > button { padding: 0 0.2rem; }
.motor .setting { grid-template-columns: 3rem minmax(0, 1fr); }

.dial { width: 11.5rem; justify-self: center; touch-action: none; cursor: crosshair; }
.dial .face { fill: #130c08; stroke: #a67c35; stroke-width: 4; }
.dial .guide { fill: none; stroke: #ffffff1a; stroke-width: 1; }
.dial .loop { fill: none; stroke: var(--brass); stroke-width: 2.5; stroke-linejoin: round; }
.dial .arrow { fill: var(--brass); }
.dial .needle { stroke: #ffffff70; stroke-width: 1.5; }
.dial .bob { fill: white; filter: drop-shadow(0 0 5px #ffd98a); }

.toolbox { right: 0; bottom: 0; }
.toolbox .choices > button { flex-direction: column; gap: 0.1rem; height: 3.3rem; }
.toolbox .hint { min-height: 2.7em; }
.setting { display: grid; grid-template: auto / 5.8rem minmax(0, 1fr); gap: 0.4rem; align-items: center; align-content: center; font-weight: 400; font-size: 0.93rem; }
.setting input { grid-area: 1 / 2; margin: 0; width: 100%; min-width: 0; min-height: 0; }
.toolbox .setting, .swatches { height: 2.4rem; }
.swatches { display: flex; justify-content: space-between; align-items: center; }
.tally, .beat { font-variant-numeric: tabular-nums; }

main .swatches > button.plain {
  width: 1.35rem;
  height: 1.35rem;
  min-height: 0;
  padding: 0;
  border-radius: 50%;
  background: radial-gradient(circle at 35% 30%, white, currentColor 30%, #000a 130%);
}

.swatches > [aria-pressed="true"] { box-shadow: 0 0 0 2px #0b1418, 0 0 0 4px white; }

.legend { top: 0; right: 0; }
.legend ul { display: grid; gap: 0.15rem; margin: 0; padding: 0; list-style: none; }
.legend .is-off { opacity: 0.45; }
.legend li { margin: 0; }
.legend [role="status"]:empty { position: absolute; }
.legend .clockwise { --paint: #30e6c3; }
.legend .counterclockwise { --paint: #9595ff; }
.legend .sticks { --paint: #ff4555; }

.legend li::before {
  content: "";
  display: inline-block;
  width: 1.2rem;
  height: 0.6rem;
  margin-right: 0.5rem;
  border: 0.14rem solid var(--paint);
  border-radius: 1rem;
  background: color-mix(in srgb, var(--paint) 35%, transparent);
}

.shielded { display: contents; }
.shield { position: fixed; z-index: 2; width: 96px; aspect-ratio: 1; translate: -50% -50%; border-radius: 50%; touch-action: none; }
.shield.is-small { width: 32px; }

.drawer { width: min(40rem, 100vw - 1.5rem); max-width: none; background: #111c21; }
.drawer[open] { display: flex; flex-direction: column; gap: 0.8rem; }
.drawer > * { margin: 0; }
.drawer header { display: flex; justify-content: space-between; align-items: center; }
.files { display: flex; gap: 0.4rem; }
.toast, dialog { overflow-wrap: anywhere; }
.drawer form { display: grid; grid-template-columns: minmax(0, 1fr) auto; gap: 0.3rem 0.4rem; align-items: end; }
.drawer form > * { margin: 0; }
.drawer form > p { grid-column: 1 / -1; }
.drawer form > button { align-self: end; padding: 0 1.2rem; }
.drawer input { min-height: 2.2rem; user-select: text; }

.shelf { outline: none; }
.shelf ul { display: grid; grid-template-columns: repeat(auto-fill, minmax(16rem, 1fr)); gap: 0.4rem; margin: 0; padding: 0; }
.shelf li { display: flex; align-items: center; margin: 0; border-radius: 0.6rem; background: #ffffff0a; }
.shelf li:hover { background: #ffffff1c; }
.shelf .plain { display: flex; flex: 1; gap: 0.7rem; justify-content: start; align-items: center; min-width: 0; padding: 0.4rem; text-align: start; white-space: normal; }
.shelf .icon { flex: none; margin-right: 0.3rem; }
.shelf .thumbnail { display: grid; flex: none; place-items: center; width: 6rem; height: 6rem; border-radius: 0.4rem; background: #0b1418; }
.thumbnail polygon { fill: #4a2c17; }
.thumbnail .grooves { fill: none; stroke: var(--brass); stroke-width: 1.2; stroke-linecap: round; }
.thumbnail .pockets { fill: var(--brass); }

/* The zoom buttons are a column that's about 7rem tall. Its middle is 0.5rem above `top`, and its
   edge is 0.5rem inside `right`. It's halfway between the tools and a legend that has a forecast. */
.zoom { position: absolute; top: calc(50% - 1rem); right: 0.4rem; }
.zoom > * { flex-direction: column; translate: 0 50%; }

/* A short window has no room there, so the column goes 0.4rem left of the legend, level with its top. */
@media (max-height: 560px) {
  .zoom {
    top: calc(var(--panel-margin) + 7rem / 2 + 0.5rem);
    right: calc(var(--panel-margin) + var(--panel-width) + 0.4rem - 0.5rem);
  }
}

/* With no room in the corners, the zoom buttons go to the table's bottom right. The panels scroll
   beside the table, or below it on a tall screen. */
@media (max-aspect-ratio: 6/5), (max-height: 480px), (max-width: 760px) {
  .zoom { top: auto; bottom: 0; right: 0; }
  .zoom > * { translate: none; }

  :root { --font-size: 14px; }

  main {
    display: grid;
    grid-template-columns: repeat(auto-fit, minmax(17rem, 1fr));
    align-content: start;
    padding-left: 58vw;
    overflow-y: auto;
  }

  main > section { position: static; width: auto; margin: 0 0.4rem; }
  .tabletop { position: fixed; z-index: 1; right: 42vw; }
}

@media (max-aspect-ratio: 6/5) {
  main { padding: var(--table-height) 0 0; --table-height: min(89vw, 58dvh); }
  .tabletop { right: 0; height: var(--table-height); }
}
