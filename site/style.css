@import "stet/look";
@palette { color: #e0aa48; gray: cool }

html, body { margin: 0; height: 100%; overflow: hidden; }

main { display: grid; grid-template: auto minmax(0, 1fr) auto / minmax(0, 1fr); height: 100dvh; background: #101c23; }
header, footer { display: flex; flex-wrap: wrap; align-items: center; gap: 0.4rem 1.5rem; padding: 0.45rem 1rem; }

h1 { margin: 0; font: 800 1.3rem ui-rounded, system-ui, sans-serif; color: #f7ecd2; white-space: nowrap; }
h1 span { display: inline-block; color: #ffc531; rotate: -10deg; }

.figures { display: flex; align-items: baseline; gap: 0.5rem; color: #9db2bd; white-space: nowrap; }
.figures p, .adjuster p { margin: 0; }
.figures b { display: inline-block; min-width: 2ch; text-align: right; font-size: 1.2rem; font-variant-numeric: tabular-nums; color: #f7ecd2; }
.stars { color: #ffc531; }

/* A breed's button has room for its record, so the picture doesn't jump when a trial ends. */
.breeds button { display: block; width: 7.25rem; height: auto; padding: 0.1rem 0; line-height: 1.15; }
.breeds .name { display: block; }
.breeds .stars, .breeds .record { font-size: 0.75rem; }
.record { color: #7fe08f; }
.scoreboard { display: flex; flex-wrap: wrap; column-gap: 1.5rem; margin-left: auto; }
.score p:first-child b { color: #7fe08f; }
.score p:last-child b { min-width: 3ch; }

.profile { width: 20px; height: 20px; fill: none; stroke: var(--kind); stroke-width: 3; stroke-linecap: round; stroke-linejoin: round; }

/* These match color_of_kind in src/draw/obstacles.stet, and the cue below has the notch's. Change them together. */
.kind-ledge { --kind: #7cc4ff; }
.kind-notch { --kind: #ff9ecb; }
.kind-wiper { --kind: #ffd23f; }

/* Its size doesn't depend on what's in it, or the picture would jump in the middle of a drag. */
.adjuster { display: flex; flex: 99 1 20rem; min-width: 0; align-items: center; gap: 0.75rem; height: 2.5rem; line-height: 1.2; }
.adjuster label { display: flex; flex: 0 1 20rem; min-width: 0; align-items: center; gap: 0.75rem; }
.adjuster input { flex: 1; min-width: 0; }
.adjuster output { white-space: nowrap; font-variant-numeric: tabular-nums; }
footer { position: relative; }
footer .feed { min-width: 7rem; }
.trial { position: absolute; bottom: calc(100% + 0.5rem); left: 0.5rem; display: flex; align-items: center; gap: 0.75rem; padding: 0.35rem 0.35rem 0.35rem 0.75rem; border-radius: 0.5rem; background: #101c23; white-space: nowrap; }
.trial progress { width: 8rem; }
footer .controls { --gap: 0.25rem; flex: 1 1 auto; }
.zoom > * { position: static; }
footer .icon[aria-pressed="true"] { color: #101c23; background: #ffc531; }
.toasts { --toasts-inset: auto 1rem 7rem auto; }
.toast button:empty, .toast button:empty + kbd { display: none; }

/* Stet's own notices, such as that of a failed save, stay until they're dismissed, so they can wait unseen. */
:root:has(.log, .report) #notices { display: none; }

dialog h2:focus-visible { outline: none; }
.log h2, .log h3, .log p, .report h2, .report p { margin: 0; }
.log { width: 40rem; }
.log .line { display: block; flex: 1; text-align: left; }
.log .line small { display: block; }
.log .line svg { vertical-align: middle; }
.log .line:hover b { text-decoration: underline; }
.log .pinned b, .verdict b { color: #7fe08f; }
.report { width: 52rem; }
.report th, .report th * { white-space: normal; vertical-align: bottom; }
.report thead th { padding-bottom: 0.25rem; }
.report tbody tr:last-child { font-weight: 700; }

.stage { position: relative; background: #1d3a44; user-select: none; }
.stage canvas, .lettering { position: absolute; inset: 0; width: 100%; height: 100%; }
.stage canvas { touch-action: none; }
.stage canvas:focus-visible { outline-offset: -2px; }
.stage > p { position: absolute; inset: 40% 1rem auto; text-align: center; }

/* A pixel here is one of the factory's millimeters. */
.lettering { pointer-events: none; font-size: 8px; font-weight: 700; text-anchor: middle; }
.lettering text { dominant-baseline: central; text-rendering: geometricPrecision; }
.lettering .title { fill: #1b222b; font-size: 8.5px; }
.lettering .count { fill: white; font-size: 7.5px; }
.lettering .captions { fill: #1b222b; font-size: 7px; letter-spacing: -0.15px; }
.lettering .readout { fill: #ffe2a0; font-size: 7px; }
.lettering .chalk { fill: #e3f1ff; font-size: 9.5px; }
.lettering .chalk.small { font-size: 7.5px; font-weight: 500; }
.lettering .cue { fill: #1b222b; }
.lettering .cue path { fill: #ff9ecb; stroke: #ff9ecb; stroke-width: 4; stroke-linejoin: round; }

/* On an upright screen the picture takes only the height that it needs, and the cards get the rest. */
.board { display: none; }
@media (max-aspect-ratio: 4/5) {
  main { grid-template-rows: auto auto minmax(0, 1fr) auto; }
  .stage { aspect-ratio: 800 / 432; }
  .board { display: grid; }
}
.board { grid: auto repeat(4, 1fr) / 5.8em; grid-auto-columns: minmax(0, 1fr); column-gap: 0.25em; padding: 0.4em; overflow-y: auto; background: #1d3a44; color: #f7ecd2; font-size: clamp(0.75rem, 3.3vw, 1.1rem); font-weight: 700; line-height: 1.2; }
.board > p { grid-area: 1 / 1 / -1 / span 2; margin: auto; text-align: center; font-weight: 400; }
.board > div { display: grid; grid-row: 1 / -1; grid-template-rows: subgrid; }
.poses { align-items: center; }
.legend { color: #9db2bd; font-weight: 400; line-height: 1.1; }
.large-card { border-radius: 0.4em; background: #f7ecd2; }
.large-card .label { display: flex; flex-wrap: wrap; place-content: center; column-gap: 0.3em; border-radius: 0.4em; background: var(--kind); color: #1b222b; }
.bars { display: flex; flex-wrap: wrap; align-content: center; gap: 1px; padding: 1px 2px; }
.bars + .bars { border-top: 1px solid #1b222b22; }
.bars span { padding: 1px; border-radius: 0.3em; color: white; text-align: center; }

/* These match color_of_outcome in src/draw/obstacles.stet. */
.outcome-passed { background: #1f8a4c; }
.outcome-flipped { background: #2f6fd0; }
.outcome-fell { background: #c63d2b; }

@media (max-width: 640px), (max-height: 480px) {
  header, footer { gap: 0.15rem 0.6rem; padding: 0.25rem 0.5rem; font-size: 0.8rem; }
  h1 { font-size: 1.05rem; }
  .breeds button { width: 6.2rem; font-size: 0.8rem; }
  .figures { gap: 0.25rem; }
  .figures b { font-size: 0.95rem; }
  .scoreboard { column-gap: 0.6rem; margin-left: 0; }
  .adjuster { flex-basis: 16rem; }
  footer .controls { --gap: 0.15rem; }
  footer button:not(.icon, .zoom *) { padding-inline: 0.4rem; }
  footer .feed { min-width: 5.25rem; }
  .controls .icon { flex: 1 1 1.75rem; min-width: 0; max-width: 2.75rem; padding: 0; }
  .toasts { --toasts-inset: 0.5rem 0.5rem auto auto; }
}

/* A phone on its side has no height for two rows of tools, so they stand beside the picture. */
@media (max-height: 480px) and (min-aspect-ratio: 3/2) {
  main { grid-template: auto minmax(0, 1fr) / minmax(0, 1fr) 15.5rem; }
  main > header { grid-column: 1 / -1; }
  main > footer { position: static; align-content: start; overflow-y: auto; }
  .adjuster { gap: 0.25rem; height: 3rem; }
  .controls .icon { flex-basis: 2.75rem; }
  .trial { bottom: 0.5rem; }
}

/* With its headings on their sides, a report of five obstacles fits across a phone. */
@media (max-width: 760px) {
  .log, .report { padding: 0.75rem; }
  .log .stack, .report .stack { --gap: 0.5rem; }
  .report th, .report td { padding-inline: 0.15rem; white-space: normal; font-size: 0.8rem; }
  .report th:first-child { width: 5.25rem; }
  .report thead th:not(:first-child) > * { display: inline-block; writing-mode: vertical-rl; rotate: 180deg; white-space: nowrap; }
}
