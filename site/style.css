@import "stet/look";

@palette { color: #2fe0d4; gray: cool }

:root { --radius: 10px; --stage-top: 60px }

/* The widgets take their colors from these, in place of the palette's grays. */
.dark {
  --background: #01040a;
  --card: #08182a;
  --popover: #08182a;
  --muted: #0c2236;
  --secondary: #0f2b40;
  --accent: #12384a;
  --border: #173548;
  --input: #5a88a0;
  --foreground: #e2f2f7;
  --muted-foreground: #9dbccb;
}

body { margin: 0; background: #01040a }

main {
  display: grid;
  grid-template-rows: auto minmax(0, 1fr) auto auto;
  grid-template-columns: minmax(0, 1fr);
  gap: 10px;
  height: 100dvh;
  padding: 12px 20px;
  background: #01040a;
}

/* These lie over the tank's shadow. */
.masthead, .caption, .toolbar { position: relative }

.masthead { display: flex; align-items: center; gap: 2px }

h1 {
  margin: 0 auto 0 4px;
  font: italic 400 clamp(18px, 4.8vw, 26px) / 1.3 "Iowan Old Style", Palatino, Georgia, serif;
  letter-spacing: 0.01em;
  white-space: nowrap;
  color: transparent;
  background: linear-gradient(90deg, #7ffff0, #7db8ff 55%, #dc9bff) text;
  filter: drop-shadow(0 0 10px #35c6e866);
}

/* The tank is as large as the stage allows, and stands on end if that's taller than it's wide. */
.stage { position: relative; container-type: size; display: grid; place-items: center }

.tank {
  position: relative;
  width: min(100cqw, 175cqh);
  aspect-ratio: 7 / 4;
  border-radius: 16px;
  overflow: hidden;
  box-shadow: 0 0 0 1px #14303f, 0 0 70px -10px #0a2a3d;
}

.tank:has(:focus-visible) { outline: 1px solid #2fe0d480 }

@container (orientation: portrait) {
  .tank { width: min(100cqw, 100cqh / 1.75); aspect-ratio: 4 / 7 }
}

#tank { position: absolute; inset: 0; width: 100%; height: 100%; touch-action: none; cursor: crosshair }

/* The marks are in the tank's own units, so they turn with it. */
.marks {
  position: absolute;
  top: 50%;
  left: 50%;
  width: 100%;
  max-width: none;
  translate: -50% -50%;
  fill: none;
  pointer-events: none;
}

@container (orientation: portrait) {
  .marks { width: 175%; rotate: 90deg }
}

.outline { stroke: #d7f6ff70; stroke-width: 0.18 }

.beacon rect { stroke: #e9eef2; stroke-width: 1.5px; vector-effect: non-scaling-stroke }
.beacon .edge { stroke: #01040a; stroke-width: 4.5px }
.beacon.picked rect { scale: 1.5 }

.ripple {
  stroke: #b8f1ff;
  stroke-width: 0.25;
  opacity: 0;
  transform-box: fill-box;
  transform-origin: center;
  animation: ripple 0.7s ease-out;
}

@keyframes ripple { from { opacity: 0.9; scale: 0.1 } }

.toolbar { display: flex; flex-wrap: wrap; justify-content: center; gap: 6px 10px }

.tools {
  display: flex;
  align-items: center;
  gap: 2px;
  padding: 4px;
  border: 1px solid #12293a;
  border-radius: 14px;
  background: #061019;
}

.ghost { color: #d3e6ee }
.ghost[aria-pressed="true"], .ghost.on { background: #12384a; color: #d9fffb }

.nib { border-radius: 50%; background: currentColor; aspect-ratio: 1 }
.nib-thread { width: 4px; margin: 6px }
.nib-ribbon { width: 9px; margin: 3.5px }
.nib-patch { width: 16px }

.swatch { display: grid; place-items: center; width: 32px; height: 32px; border-radius: 50% }
.swatch[aria-pressed="true"] { box-shadow: inset 0 0 0 1.5px currentColor; background: none }

.swatch::before {
  content: "";
  width: 16px;
  height: 16px;
  border-radius: 50%;
  background: currentColor;
  box-shadow: 0 0 10px -1px currentColor;
}

.thumbnail {
  flex: none;
  max-width: 98px;
  max-height: 70px;
  margin: 4px 4px 4px 0;
  border-radius: 6px;
  background: #02060d;
  box-shadow: 0 0 0 1px var(--border);
}

/* The panel keeps to the half of the stage that its beacon isn't in. The figures are outside. */
.beacon-panel {
  --gap: 8px;
  position: absolute;
  inset: 8px 8px auto auto;
  width: min(250px, 50cqw - 24px);
  max-height: calc(100cqh - 16px);
  overflow: auto;
  padding: 8px 14px 12px;
  border: 1px solid var(--border);
  border-radius: 14px;
  background: var(--popover);
}

.beacon-panel.at-start { inset: 8px auto auto 8px }
.beacon-panel header { display: flex; flex-wrap: wrap; align-items: center; gap: 4px }
.beacon-panel h2 { margin: 0 auto 0 0; font-size: 15px; white-space: nowrap }
.beacon-panel p { margin: 0; font-size: 13px; line-height: 1.3 }
.beacon-panel p:empty { position: absolute }

@container (orientation: portrait) {
  .beacon-panel { inset: auto 8px 8px auto; width: min(300px, 100cqw - 16px); max-height: calc(50cqh - 24px) }
  .beacon-panel.at-start { inset: 8px 8px auto auto }

  /* Down here it grows upward, and a warning below the sliders would move them in mid-drag. */
  .beacon-panel:not(.at-start) label { order: 1 }
}

/* Messages lie over the tank's top left corner, or below a beacon's panel if that's there. */
body { --messages-top: var(--stage-top); --messages-left: 1rem }
body:has(.beacon-panel.at-start) { --messages-top: calc(var(--stage-top) + 220px) }
.toasts { --toasts-inset: var(--messages-top) auto auto var(--messages-left) }

/* This is where Stet says that a change couldn't be saved. */
#notices { inset: calc(var(--messages-top) + 72px) auto auto 1rem; margin: 0; max-width: min(356px, 100vw - 2rem) }

.tuning span { display: flex; justify-content: space-between }
.tuning output { color: var(--primary-text); padding: 0; font-weight: normal; font-variant-numeric: tabular-nums }

.length {
  fill: #bfe9f2;
  font-size: 2.6px;
  text-anchor: middle;
  dominant-baseline: central;
  transform-box: fill-box;
  transform-origin: center;
}

.length.short { fill: #ffb36b }

@container (orientation: portrait) {
  .length { font-size: 3.8px; rotate: -90deg }
}

/* Its height is fixed, so that the tank doesn't change size when the words do. */
.caption {
  display: flex;
  align-items: center;
  justify-content: center;
  gap: 0 24px;
  height: 1.5em;
  font-size: 14px;
  line-height: 1.25;
}

.remark { margin: 0; color: #b4cfdc; text-wrap: balance }

.census { display: flex; flex: none; gap: 14px; margin: 0; padding: 0; list-style: none; color: #5fe3d8 }
.census li { margin: 0; font-variant-numeric: tabular-nums }
.census:empty { display: none }

.help { width: min(760px, 100vw - 24px); max-width: none }
.help header { display: flex; align-items: center; justify-content: space-between }
.help .columns { --column-width: 200px; --gap: 36px }
.help h3 { margin: 14px 0 4px; font-size: 15px; color: var(--primary-text) }
.help p { margin: 0 }
.help .muted { margin-top: 10px; font-size: 13px }

@media (hover: none) { .help .keys { display: none } }

@media (max-width: 1180px) { .toolbar .word { display: none } }

@media (max-width: 1040px) {
  .caption { flex-direction: column; height: 2.6em; text-align: center }
}

@media (max-width: 720px), (max-height: 480px) {
  main { gap: 6px; padding: 6px 6px 8px }
  .word { display: none }
  .masthead .ghost, .tools .ghost { width: min(36px, 9.1vw); min-width: 0; height: 38px; min-height: 0; padding: 0 }
  .toolbar { gap: 6px }
  .tools { gap: 0; padding: 2px }
  .brushes .ghost { width: min(32px, 8.2vw) }
  .swatch { width: min(29px, 6.85vw); height: min(29px, 6.85vw); min-height: 0 }
  .caption { height: 3.8em; font-size: 12.5px }
  .census:has(:nth-child(4)) { column-gap: 9px; font-size: min(1em, 3vw) }
}

/* A phone on its side has no height to spare, so the controls go beside the tank. */
@media (max-height: 480px) and (orientation: landscape) {
  :root { --stage-top: 14px }
  body { --messages-width: min(356px, 100vw - 230px) }
  body:has(.beacon-panel) { --messages-width: min(356px, 50vw - 110px) }
  .toasts, #notices { max-width: var(--messages-width) }
  main { grid-template: auto minmax(0, 1fr) auto / minmax(0, 1fr) 200px }
  .stage { grid-area: 1 / 1 / 4 }
  .masthead { justify-content: center }
  .toolbar { align-content: center; gap: 4px }
  .caption { grid-area: 3 / 2; flex-direction: column; height: 6.4em; font-size: 12px }
  .census { flex-wrap: wrap; justify-content: center; gap: 0 14px }
  .tuning-panel { --popover-width: min(19rem, 100vw - 220px) }
  h1 { display: none }
}

/* Lower still, the controls no longer fit. So the page scrolls, and the tank stays where it is. */
@media (max-height: 350px) and (orientation: landscape) {
  main { height: auto; min-height: 100dvh; grid-template-rows: auto 1fr auto }
  .stage { position: sticky; top: 6px; height: calc(100dvh - 14px) }
  .caption { height: auto; min-height: 6.4em }

  /* There's no room for a message below a beacon's panel, so it goes beside it. */
  body:has(.beacon-panel.at-start) { --messages-top: var(--stage-top); --messages-left: calc(50vw - 104px) }
  #notices { inset: auto auto 8px var(--messages-left) }
  .toast, #notices { font-size: 12px; line-height: 1.25 }
}
