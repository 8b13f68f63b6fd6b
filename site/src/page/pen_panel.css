/* The two colors lie on either side of an arrow, as they will lie on either side of the stroke. */
.banks { position: relative; display: grid; }

.bank { position: relative; display: flex; height: 54px; padding: 8px; border-radius: 0; }
.bank:nth-child(1) { align-items: start; border-radius: 10px 10px 0 0; }
.bank:nth-child(2) { align-items: end; border-radius: 0 0 10px 10px; }

.name {
  position: relative;
  padding: 1px 9px;
  border-radius: 1em;
  background: rgb(20 19 24 / 0.72);
  color: white;
  font-size: 0.78rem;
  font-weight: 600;
}

.bank[aria-pressed="true"] .name { background: white; color: #141318; box-shadow: 0 0 0 1.5px #141318; }

.arrow, .swap { position: absolute; top: 50%; translate: 0 -50%; }
.swap { right: 10px; border-radius: 50%; background: #26252c; }

.arrow {
  left: 12px;
  width: 160px;
  fill: none;
  stroke: white;
  stroke-width: 2.5;
  stroke-linecap: round;
  stroke-linejoin: round;
  filter: drop-shadow(0 0 1px black);
  pointer-events: none;
}

.about { margin: auto 0 0; font-size: 0.875rem; }
