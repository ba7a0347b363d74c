/* Warm colors are kept for the newcomer and for trouble, so the other bars are cool. */
.tone-0 { --tone: light-dark(#5d6f8c, #9aabc7); }
.tone-1 { --tone: light-dark(#3563d9, #7ba0f7); }
.tone-2 { --tone: light-dark(#0b8379, #45c7b9); }
.tone-3 { --tone: light-dark(#7a52d1, #b197f5); }
.tone-4 { --tone: light-dark(#1379b0, #5fbdf0); }
.tone-5 { --tone: light-dark(#41843a, #86c97c); }
.tone-6 { --tone: light-dark(#a8479f, #e093d8); }
.newcomer { --tone: var(--newcomer); --on-tone: #2b1600; }

.chart {
  --title-width: 13.5rem;
  --result-width: 9rem;
  background: var(--card);
  border: 1px solid var(--border);
  border-radius: 14px;

  > footer { display: flex; flex-wrap: wrap; justify-content: space-between; gap: 0.5rem; padding-block: 0.5rem; }
}

.chart-row {
  display: grid;
  grid-template: "title track result" / var(--title-width) minmax(0, 1fr) var(--result-width);
  width: 100%;

  .title, .result { display: grid; align-content: center; min-width: 0; line-height: 1.25; }
  .title { grid-area: title; padding: 0 0.5rem 0 1rem; text-align: start; }
  .result { grid-area: result; padding-left: 1.1rem; font-variant-numeric: tabular-nums; }
  button.title { height: auto; gap: 0; justify-content: stretch; cursor: pointer; }
  b { font-weight: 600; }
  small { font-size: 0.75rem; color: var(--muted-foreground); }
  small.danger { color: var(--destructive); font-weight: 600; }
}

.track {
  grid-area: track;
  position: relative;

  > * { position: absolute; }
  > svg { top: 10px; width: 100%; height: calc(100% - 20px); }
}

@media (prefers-reduced-motion: no-preference) {
  .track path { transition: d 220ms ease-out; }

  /* With waits, each step of a drag can move every team's bars, and easing them all would slow it. */
  .chart:has(.waits):is(.sliding, :has(.lifted, [role="slider"]:focus)) path { transition: none; }
}

.axis {
  position: sticky;
  top: 0;
  z-index: 3;
  height: 3.25rem;
  background: var(--card);
  border-bottom: 1px solid var(--border);
  border-radius: 14px 14px 0 0;

  .track b { top: 0.5rem; font-size: 0.8rem; }
  .track span { bottom: 0.2rem; font-size: 0.72rem; color: var(--muted-foreground); }
}

.lanes { position: relative; }

.gridlines {
  position: absolute;
  inset: 0;
  pointer-events: none;

  .track { border-right: 1px solid var(--input); }
  i { height: 100%; border-left: 1px solid color-mix(in srgb, var(--border) 65%, transparent); }
}

.chart i.today { border-left: 1px dashed var(--primary-text); }

.lane { position: relative; padding-bottom: 0.5rem; border-bottom: 1px solid var(--border); }

.add { margin-left: 0.4rem; color: var(--muted-foreground); }

.team {
  grid-template-rows: minmax(5rem, auto);
  margin-bottom: 0.35rem;
  background: color-mix(in srgb, var(--foreground) 3%, transparent);

  h2 { margin: 0; font-size: 1.05rem; overflow-wrap: anywhere; }
  .link { display: flex; gap: 0.35rem; justify-self: start; padding-block: 0.2rem; }
  .link small { color: inherit; }
  .link svg { width: 0.75rem; }
}

.loans {
  grid-column: 1 / -1;
  margin: 0;
  padding: 0 1rem 0.5rem;
  list-style: none;
  color: var(--muted-foreground);
  font-size: 0.75rem;
  overflow-wrap: anywhere;

  li { margin: 0; }
  .warning { margin-left: 0.5rem; }
}

.load {
  path { vector-effect: non-scaling-stroke; }
  .capacity { fill: var(--card); stroke: var(--muted-foreground); stroke-width: 1.5; }
  .layer { fill: color-mix(in srgb, var(--tone) 55%, var(--card)); }
  .layer.newcomer { fill: var(--tone); }
  svg { overflow: visible; }
  .days { inset: 10px 0; display: flex; }
  .days span { flex: 1; }
  .days span:hover { background: color-mix(in srgb, var(--foreground) 15%, transparent); }
}

.ranking {
  gap: 0;
  min-height: 1.5rem;

  .sortable-row { position: relative; padding: 0; border: 0; border-radius: 0; background: none; }
  .sortable-row.lifted { background: var(--card); }
  .sortable-handle { position: absolute; left: 0.1rem; z-index: 1; margin: 0; }
}

.work {
  min-height: 4.25rem;

  .title { padding-left: 2.1rem; }
  .title b { display: flex; gap: 0.4rem; min-width: 0; }
  .rank { color: var(--tone); }
  .name, .waits { min-width: 0; overflow-wrap: anywhere; white-space: normal; }
  &.newcomer .rank { color: var(--warning); }
  &.newcomer { background: color-mix(in srgb, var(--newcomer) 9%, transparent); }
}

.ribbon { fill: var(--tone); }
.before { fill: var(--tone); opacity: 0.18; }

.start {
  inset-block: 8px;
  display: flex;
  border-radius: 3px;
  cursor: grab;
  user-select: none;

  /* This gives a very short bar enough width to grab. */
  &::before { content: ""; position: absolute; inset: 0 -6px; }
  &:hover { outline: 1px dashed var(--tone); outline-offset: 2px; }
}

.date-tag {
  display: none;
  position: absolute;
  bottom: 100%;
  z-index: 4;
  padding: 0.1rem 0.4rem;
  border-radius: 5px;
  background: var(--foreground);
  color: var(--card);
  font-size: 0.72rem;
  white-space: nowrap;
  pointer-events: none;

  .promise > & { right: 0; }
  :is(:hover, :active, :focus-visible) > & { display: block; }
}

.sliding {
  cursor: grabbing;

  .stretch { pointer-events: none; }
  .start { cursor: inherit; }
}

/* Stretches come and go during a drag, and a touch that began on one would be lost with it. */
@media (pointer: coarse) {
  .stretch { pointer-events: none; }
}

.stretch {
  position: relative;
  flex-basis: 0;
  min-width: 0;
  display: grid;
  place-content: center;
  color: var(--on-tone, var(--card));
  font-size: 0.66rem;
  font-weight: 700;
  line-height: 1;
}

.paused {
  background: radial-gradient(circle, var(--tone) 1.2px, transparent 1.6px) 0 50% / 6px 6px repeat-x;
}

.waiting {
  background: repeating-linear-gradient(135deg, var(--tone) 0 10%, transparent 10% 50%) 0 50% / 8px 8px repeat-x;
}

.promise {
  top: -2px;
  width: 24px;
  height: 24px;
  margin-left: -12px;
  cursor: ew-resize;
  user-select: none;
  color: var(--foreground);

  &::before, &::after { content: ""; position: absolute; background: currentColor; }
  &::before { inset: 10px 11.25px -40px; box-shadow: 0 0 0 1px var(--card); pointer-events: none; }
  &::after { inset: 5px 7px 9px; rotate: 45deg; border-radius: 2px; box-shadow: 0 0 0 1.5px var(--card); }
  &.missed { color: var(--destructive); }
}

.overrun {
  inset-block: 7px 6px;
  background: color-mix(in srgb, var(--destructive) 16%, transparent);
  border-top: 2px solid var(--destructive);
  pointer-events: none;
}

/* The torn edge of work that runs off the chart. */
.runs-off {
  inset: 10px -9px 10px auto;
  width: 9px;
  background: var(--warning-mark);
  clip-path: polygon(0 0, 100% 12.5%, 25% 25%, 100% 37.5%, 25% 50%, 100% 62.5%, 25% 75%, 100% 87.5%, 0 100%);
}

.legend {
  --tone: var(--muted-foreground);
  display: flex;
  flex-wrap: wrap;
  gap: 0.25rem 1rem;
  margin: 0;
  padding: 0 1rem;
  color: var(--muted-foreground);
  font-size: 0.75rem;

  li { display: flex; align-items: center; gap: 0.4rem; margin: 0; }
  i { height: 12px; }
  .people, .shadow, .paused, .waiting { width: 18px; }
  .people { background: var(--tone); clip-path: polygon(0 0, 50% 0, 50% 30%, 100% 30%, 100% 70%, 50% 70%, 50% 100%, 0 100%); }
  .shadow { background: var(--tone); opacity: 0.25; }
  .diamond { width: 9px; height: 9px; rotate: 45deg; border-radius: 2px; background: var(--foreground); }
}
