polyline, circle { vector-effect: non-scaling-stroke; }

.wire polyline { fill: none; stroke: white; stroke-width: 1.25; stroke-linejoin: round; }
.wire .under { stroke: rgb(0 0 0 / 0.45); stroke-width: 3; }

.closer { fill: rgb(0 0 0 / 0.2); stroke: white; stroke-width: 1.5; }
.closer.ready { fill: white; stroke: black; }
