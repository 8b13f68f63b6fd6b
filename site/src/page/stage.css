/* The stage is the 1200 by 800 page and a margin of 30, as large as its parent has room for. */
.stage {
  position: relative;
  width: min(100cqw, 100cqh * 1260 / 860);
  aspect-ratio: 1260 / 860;
  user-select: none;
}

.page {
  position: absolute;
  inset: calc(100% * 30 / 860) calc(100% * 30 / 1260);
  background: #f7f3ea;
  box-shadow: 0 10px 40px rgb(0 0 0 / 0.55), 0 0 0 1px rgb(255 255 255 / 0.06);
}

.page :global(canvas) { position: absolute; width: 100%; height: 100%; }

.stage > svg {
  position: absolute;
  width: 100%;
  height: 100%;
  touch-action: none;
  outline: none;
}

.stage:has(> svg:focus-visible) .page { outline: 1px solid rgb(255 255 255 / 0.4); outline-offset: 4px; }

.tool-draw, .tool-recolor, .sampling { cursor: crosshair; }
.tool-move { cursor: move; }
svg:is(.tool-recolor, .tool-move, .sampling) :global(*) { pointer-events: none; }
