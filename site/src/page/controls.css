.swatches { display: grid; grid-template-columns: repeat(8, 1fr); gap: 4px; }
.swatches button { position: relative; aspect-ratio: 1; min-height: 0; padding: 0; border-radius: 6px; }
.swatches button:hover { scale: 1.1; }
.swatches button[aria-pressed="true"] { outline: 2px solid white; outline-offset: 1px; }

.swatches .clear { display: grid; place-content: center; grid-column: 1 / -1; aspect-ratio: auto; height: 28px; }
.swatches .clear:hover { scale: 1.02; }
.name { position: relative; padding: 0 9px; border-radius: 1em; background: rgb(20 19 24 / 0.72); color: white; font-size: 0.78rem; font-weight: 600; }

.chip-fill {
  position: absolute;
  inset: 0;
  border-radius: inherit;
  box-shadow: inset 0 0 0 1px rgb(255 255 255 / 0.14);
}

.mixers { display: flex; gap: 6px; }
.mixers button { flex: 1; padding-inline: 6px; }
.mixers .icon { flex: none; }
.mixers [aria-pressed="true"] { background: var(--primary); color: var(--primary-foreground); }
.mixers input { flex: none; width: 40px; height: auto; min-height: 0; padding: 2px; }

.mixers .checks::-webkit-color-swatch { opacity: 0; }
.mixers .checks::-moz-color-swatch { opacity: 0; }

header { display: flex; align-items: center; justify-content: space-between; }
h2 { margin: 0; font: 500 1.3rem var(--font-heading); }
