.bare { position: absolute; width: 100%; height: 100%; background: #f7f3ea; }
polyline { fill: none; stroke-linejoin: round; }
.edge { stroke: rgb(60 50 40 / 0.35); }
.dark-checks { stroke: var(--dark-check); }
.light-checks { stroke: var(--light-check); }

@media (prefers-reduced-motion: no-preference) {
  .bare { transition: opacity 0.4s; }
  @starting-style { .bare { opacity: 0; } }
}
