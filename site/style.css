@import "stet/look";

/* The room is dark and gray, so that the only colors to judge are the painting's. */
@palette { color: #f2b84b; gray: neutral }

:root {
  --font-heading: "Iowan Old Style", "Palatino Linotype", Palatino, Georgia, serif;
  --panel: #1c1b20;
  --room: #121115;
  --light-check: #8b8992;
  --dark-check: #4d4b54;
}

body { margin: 0; background: var(--room); }

.studio {
  display: grid;
  grid-template: "bar bar" auto "main tools" minmax(0, 1fr) / minmax(0, 1fr) 304px;
  height: 100dvh;
  background: var(--room);
}

main { grid-area: main; display: flex; flex-direction: column; }

.stage-room { flex: 1; display: grid; place-items: center; container-type: size; }

main > footer {
  display: flex;
  align-items: center;
  gap: 24px;
  height: 56px;
  margin: 0;
  padding: 0 24px 8px;
  font-size: 0.875rem;
}

main > footer label { flex: none; }
.hint { flex: 1; margin: 0; color: var(--muted-foreground); line-height: 1.35; }
.hint.warning { color: var(--primary); font-weight: 600; }

aside {
  grid-area: tools;
  scrollbar-width: thin;
  display: flex;
  flex-direction: column;
  gap: 18px;
  padding: 16px;
  overflow-y: auto;
  border-left: 1px solid var(--border);
  background: var(--panel);
}

.tool-panel { display: flex; flex-direction: column; gap: 18px; scrollbar-width: thin; }

aside section { display: flex; flex-direction: column; gap: 14px; }

aside h2 {
  margin: 0;
  color: var(--muted-foreground);
  font: 600 0.72rem var(--font-sans);
  letter-spacing: 0.08em;
  text-transform: uppercase;
}

/* Clear shows as these checks, which can't be taken for white. */
.checks { background: repeating-conic-gradient(var(--light-check) 0 25%, var(--dark-check) 0 50%) 0 0 / 10px 10px; }

.slider { display: grid; grid-template-columns: 1fr auto; gap: 2px; font-size: 0.875rem; }
.slider output { color: var(--muted-foreground); font-variant-numeric: tabular-nums; }
.slider input { grid-column: 1 / -1; width: 100%; margin: 0; }

/* Where there's room, the layers stay in view below the tool's panel, and each scrolls by itself. */
@media (min-width: 761px) and (min-height: 640px) {
  .tool-panel { flex: 1; margin: -8px -16px -18px; padding: 8px 16px 12px; overflow-y: auto; }
  .layer-list { max-height: 26dvh; overflow-y: auto; }
}

@media (max-height: 500px) {
  main > footer { height: 44px; gap: 12px; padding: 0 12px; font-size: 0.75rem; }
}

/* On a narrow screen the tools scroll below the painting, which stays in view. */
@media (max-width: 760px) and (orientation: portrait) {
  .studio { grid-template: "bar" auto "main" auto "tools" minmax(0, 1fr) / minmax(0, 1fr); }
  .stage-room { flex: none; height: min(100vw * 860 / 1260, 50dvh); }
  main > footer { flex-direction: column; align-items: start; gap: 4px; height: auto; padding: 0 16px 10px; font-size: 0.8rem; }
  .hint { flex: none; min-height: 2lh; }
  aside { border-left: 0; border-top: 1px solid var(--border); }
}
