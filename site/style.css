@import "stet/look";

@palette { color: #2fe0d4; gray: cool }

:root { --radius: 10px }

body { margin: 0; background: #01040a }

main {
  display: grid;
  grid-template-rows: auto minmax(0, 1fr) auto;
  grid-template-columns: minmax(0, 1fr);
  gap: 10px;
  height: 100dvh;
  padding: 12px 20px;
  background: #01040a;
}

/* The tank is as large as the stage allows, and stands on end if that's taller than it's wide. */
.stage { container-type: size; display: grid; place-items: center }

.tank {
  position: relative;
  width: min(100cqw, 175cqh);
  aspect-ratio: 7 / 4;
  border-radius: 16px;
  overflow: hidden;
  box-shadow: 0 0 0 1px #14303f, 0 0 70px -10px #0a2a3d;
}

@container (orientation: portrait) {
  .tank { width: min(100cqw, 100cqh / 1.75); aspect-ratio: 4 / 7 }
}

canvas { position: absolute; inset: 0; width: 100%; height: 100%; touch-action: none }
