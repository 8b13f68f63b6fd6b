.gallery { width: min(760px, 100vw - 24px); max-width: none; }

.tiles { display: grid; grid-template-columns: repeat(auto-fill, minmax(min(200px, 40%), 1fr)); gap: 16px; }

.tile { display: flex; flex-direction: column; align-items: start; gap: 0; height: auto; padding: 0; background: none; }
.tile canvas { width: 100%; aspect-ratio: 3 / 2; margin-bottom: 6px; border-radius: 8px; background: var(--muted); }
.tile:hover canvas { outline: 2px solid var(--primary); outline-offset: 2px; }
.tile small { color: var(--muted-foreground); }

.gallery h3 { margin: 16px 0 12px; font-size: 1rem; }

.kept { position: relative; display: grid; }
.kept > :global(.icon) { position: absolute; right: 0; bottom: 0; }
