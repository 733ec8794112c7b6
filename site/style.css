@import "stet/look";

@palette { color: #0f7f78; gray: warm }

:root {
  --radius: 10px;
  --font-heading: "Iowan Old Style", "Palatino Linotype", Palatino, Georgia, "Liberation Serif", serif;
  --paper: light-dark(#f7f1e5, #1a1917);
  --panel: light-dark(#fffdf8, #25231f);
  --edge: light-dark(#e3d9c5, #403c35);
  --left: #2f7fd6;
  --right: #e8533c;
}

body { background: var(--paper) }

main {
  display: flex;
  flex-direction: column;
  gap: 10px;
  max-width: 1560px;
  min-height: 100dvh;
  margin: 0 auto;
  padding: 10px 16px 14px;
}

.masthead { display: flex; align-items: center; gap: 8px 18px }
.masthead h1 { margin: 0; font-size: 1.45rem; font-style: italic; line-height: 1; white-space: nowrap }
.masthead hgroup p { margin: 3px 0 0; color: var(--muted-foreground); font-size: 0.8rem }
.tools { display: flex; gap: 2px }

.stage { position: relative; flex: 1; min-height: 305px; max-height: 760px }
.stage canvas { position: absolute; inset: 0; width: 100%; height: 100%; border-radius: 16px; touch-action: pan-y pinch-zoom }
.stage .grabbable { cursor: ew-resize }

.deck { display: grid; grid-template-columns: 340px minmax(0, 1fr) minmax(0, 1fr); gap: 10px }
.panel { padding: 10px 14px; border: 1px solid var(--edge); border-radius: 14px; background: var(--panel) }

/* Each gait keeps its color wherever it's named. */
.gait-stroll { --gait: light-dark(#1b7a45, #6fd59b) }
.gait-limp { --gait: light-dark(#7a45c2, #c4a2f5) }
.gait-gallop { --gait: light-dark(#c2287a, #f78fc4) }
.gait-stagger { --gait: light-dark(#9a5b00, #f2b656) }

.panel > header { display: flex; flex-wrap: wrap; align-items: center; justify-content: space-between; gap: 2px 12px }
.panel h2 { margin: 0; font-size: 1.05rem }

/* A key to a chart's colors. Each item sets --mark. */
.key { display: flex; flex-wrap: wrap; gap: 0 12px; margin: 0; padding: 0; color: var(--muted-foreground); font-size: 0.75rem; list-style: none }
.key li { margin: 0 }
.key li::before { content: ""; display: inline-block; width: 9px; height: 9px; margin-right: 4px; border-radius: 3px; background: var(--mark); box-shadow: 0 0 0 1px var(--edge) }

/* A drawing's marks are close together, so the tip of one lets the pointer through to the others. */
main:has(.drawing:is(:hover, :focus-within)) .floating-panel { pointer-events: none }

/* A high-contrast theme takes every fill away. So a drawing keeps its own colors, and gets an edge in the theme's. */
@media (forced-colors: active) {
  .drawing, .key li::before { forced-color-adjust: none }
  .drawing { outline: 1px solid CanvasText }
  .key { --edge: CanvasText }

  /* The theme has a color for what's disabled, which the look would fade. */
  button:disabled { border-style: dashed; opacity: 1 }
}

/* The logbook goes down the side if there's room. */
@media (width >= 1280px) {
  main { display: grid; grid-template: auto 1fr auto / minmax(0, 1fr) 350px; max-width: 1920px; min-height: min(100dvh, 1120px) }
  .masthead { grid-column: span 2 }
  .stage { max-height: none }
  .deck { grid-template-columns: clamp(290px, 23vw, 340px) minmax(0, 1fr) minmax(0, 1fr) }
}

/* Otherwise it's below the deck, and the picture still takes the rest of the first screen. */
@media (700px <= width < 1280px) {
  .stage { min-height: clamp(305px, 100dvh - 430px, 760px) }
}

@media (width < 1180px) {
  .masthead { flex-wrap: wrap; justify-content: space-between }
}

@media (width < 1000px) {
  .deck { grid-template-columns: repeat(2, minmax(0, 1fr)) }
}

/* On a phone the goal comes out of the picture, and the dials stay close beneath it. */
@media (width < 700px) {
  main { gap: 8px; padding: 8px 10px 14px }
  .masthead { gap: 4px 0 }
  .masthead h1 { font-size: 1.2rem }
  .stage { display: grid; flex: none; min-height: 0; max-height: none }
  .stage canvas { position: static; grid-area: 1 / 1; height: 330px }
  .deck { display: contents }
}

/* The dials stay in sight while the logbook scrolls up beneath them, and the focus stays clear of them. */
@media (width < 700px) and (height >= 560px) {
  .controls { position: sticky; top: 0; z-index: 1 }
  .panel:not(.controls) { isolation: isolate }
  html:has(.panel:not(.controls) :focus) { scroll-padding-top: 260px }
}
