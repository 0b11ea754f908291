@import "stet/look";
@palette { color: #e0aa48; gray: cool }

html, body { margin: 0; height: 100%; overflow: hidden; }

.stage { position: fixed; inset: 0; background: #1d3a44; user-select: none; }
.stage canvas, .lettering { position: absolute; inset: 0; width: 100%; height: 100%; }
.stage canvas { touch-action: none; }
.stage > p { position: absolute; inset: 40% 1rem auto; text-align: center; }

/* A pixel here is one of the factory's millimeters. */
.lettering { pointer-events: none; font-size: 8px; font-weight: 700; text-anchor: middle; }
.lettering text { dominant-baseline: central; text-rendering: geometricPrecision; }
.lettering .title { fill: #1b222b; font-size: 8.5px; }
.lettering .count { fill: white; font-size: 7.5px; }
.lettering .readout { fill: #ffe2a0; font-size: 7px; }
.lettering .chalk { fill: #e3f1ff; font-size: 9.5px; }
.lettering .chalk.small { font-size: 7.5px; font-weight: 500; }
