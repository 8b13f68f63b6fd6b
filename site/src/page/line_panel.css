header { display: flex; align-items: center; margin-block: -6px; }
header h2 { flex: 1; }

.ribbon-row { display: flex; align-items: center; font-size: 0.8rem; }
.ribbon-row > span { width: 48px; }

.ribbon { position: relative; flex: 1; height: 34px; margin-right: 12px; }
.ribbon svg { position: absolute; width: 100%; height: 100%; }

.stop {
  position: absolute;
  top: 50%;
  width: 14px;
  height: 14px;
  min-height: 0;
  padding: 0;
  translate: -50% -50%;
  border-radius: 50%;
  box-shadow: 0 0 0 1.5px white, 0 0 0 2.5px rgb(0 0 0 / 0.5);
}

.stop[aria-pressed="true"] { z-index: 1; box-shadow: 0 0 0 3px var(--primary), 0 0 0 4.5px #141318; }

.pairs { display: grid; grid-template-columns: 1fr 1fr; gap: 6px; }
.whole { grid-column: 1 / -1; }
