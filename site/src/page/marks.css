polyline, circle, line, rect { vector-effect: non-scaling-stroke; }

.wire polyline { fill: none; stroke: white; stroke-width: 1.25; stroke-linejoin: round; }
.wire .under { stroke: rgb(0 0 0 / 0.45); stroke-width: 3; }
.wire .reach { stroke: transparent; stroke-width: 22; }

.outline { opacity: 0.55; cursor: move; }
.outline:hover, .outline.selected { opacity: 1; }

.pin, .knot { cursor: grab; }
.pin { stroke: white; stroke-width: 1.5; filter: drop-shadow(0 0 1.5px rgb(0 0 0 / 0.8)); }
.pin.current { stroke: var(--primary); }
.pin.current circle { stroke-width: 3.5; }

.dark-checks { fill: var(--dark-check); }
.light-checks { fill: var(--light-check); }

.next-dab circle { stroke-dasharray: 3 2; }

.knot { fill: white; stroke: #141318; stroke-width: 1.25; }
.knot.current { fill: var(--primary); }

.closer { fill: rgb(0 0 0 / 0.2); stroke: white; stroke-width: 1.5; }
.closer.ready { fill: white; stroke: black; }
