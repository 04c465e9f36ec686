@import "stet/look";

@palette { color: #0d6b63; gray: warm }

:root {
  --font-heading: "Iowan Old Style", "Palatino Linotype", Georgia, "Liberation Serif", serif;
  --paper: light-dark(#f6f2ea, #171615);
  --certain: light-dark(#0d6b63, #4cc4b5);
  --possible: light-dark(#a5d6cd, #25605a);
  --neutral: light-dark(#ded7c9, #45413b);
  --repeat: light-dark(#e3a437, #c98f2c);
  --alarm: light-dark(#c2412d, #f08470);
}

html, body { background: var(--paper) }

/* Everything is spaced by its parent's gap. */
:where(.top, .desk) :where(h1, h2, h3, h4, p, ul, ol, dl, dt, dd) { margin: 0 }

/* The frame */

.top {
  display: flex;
  align-items: center;
  gap: 1rem;
  min-height: 3.5rem;
  padding-inline: max(1rem, (100% - 78rem) / 2);
  background: var(--card);
  border-bottom: 1px solid var(--border);

  h1 { display: flex; align-items: center; gap: 0.5rem; font-size: 1.35rem; white-space: nowrap }
  h1 svg { color: var(--certain) }
  > p { color: var(--muted-foreground) }
}

.toolbar { display: flex; gap: 0.25rem; margin-inline-start: auto }

.welcome {
  display: flex;
  flex-wrap: wrap;
  align-items: center;
  gap: 0.5rem 1rem;
  padding: 0.75rem max(1rem, (100% - 78rem) / 2);
  background: var(--selected);

  p { flex: 1 1 20rem; margin: 0; max-width: none }
}

.quarters {
  position: sticky;
  top: 0;
  z-index: 5;
  display: flex;
  align-items: center;
  justify-content: space-between;
  gap: 1rem;
  height: 3.25rem;
  padding-inline: max(1rem, (100% - 78rem) / 2);
  background: var(--card);
  border-bottom: 1px solid var(--border);

  p { margin: 0; font: 700 1.1rem var(--font-heading); font-variant-numeric: lining-nums; white-space: nowrap }
  [aria-pressed=true] { background: var(--certain); color: var(--card) }
}

html:has(.quarters) { --bar: 3.25rem; scroll-padding-top: 4rem }

.desk {
  display: grid;
  grid-template-columns: minmax(0, 1fr);
  gap: 1.5rem;
  align-items: start;
  max-width: 80rem;
  margin-inline: auto;
  padding: 1.5rem 1rem 4rem;
}

.glance { position: sticky; bottom: 0; z-index: 5; width: 100%; height: 2.75rem; border-radius: 0 }
html { scroll-padding-bottom: 3.5rem }

@media screen and (min-width: 62rem) {
  .glance { display: none }
  .desk { grid-template: "form summary" / minmax(0, 1fr) 23rem }
  .desk > main { grid-area: form }
  .summary { grid-area: summary; position: sticky; top: calc(1rem + var(--bar, 0rem)); max-height: calc(100dvh - 2rem - var(--bar, 0rem)); overflow-y: auto }
}

.summary, .sheet {
  display: grid;
  grid-template-columns: minmax(0, 1fr);
  gap: 1rem;
  padding: clamp(1rem, 3vw, 1.5rem);
  background: var(--card);
  border: 1px solid var(--border);
  border-radius: 0.75rem;
}

.eyebrow {
  font: 600 0.75rem var(--font-sans);
  letter-spacing: 0.08em;
  text-transform: uppercase;
  color: var(--muted-foreground);
}

main, [role=tabpanel] { grid-template-columns: minmax(0, 1fr) }
[role=tabpanel] { margin: 0; padding: 0 }

[role=tab] {
  counter-increment: part;

  &::before {
    content: counter(part);
    width: 1.35rem;
    border-radius: 50%;
    background: var(--neutral);
    color: var(--foreground);
    font-size: 0.75rem;
    line-height: 1.35rem;
  }

  &[aria-selected=true]::before { background: var(--certain); color: var(--card) }
}

/* The result */

.range {
  margin-top: -0.5rem;
  font: 700 2.6rem/1.05 var(--font-heading);
  font-variant-numeric: lining-nums;
  color: var(--certain);
}

.verdict {
  --tone: var(--warning);
  display: grid;
  gap: 0.35rem;
  padding: 0.8rem 1rem;
  border-radius: 0.5rem;
  background: var(--warning-soft);
  overflow-wrap: anywhere;

  &.challenged { --tone: var(--destructive); background: var(--destructive-soft) }
  &.safe { --tone: var(--success); background: var(--success-soft) }
  strong { display: flex; align-items: center; gap: 0.4rem; color: var(--tone) }
}

/* Bars. A color means the same thing in every drawing. */

.scale {
  display: grid;
  gap: 0.65rem;

  > div { display: grid; grid-template-columns: 1fr auto; gap: 0.15rem }
  dt { color: var(--muted-foreground); font-weight: 400 }
}

.figure { font-weight: 600; font-variant-numeric: tabular-nums }
.track { display: flex; grid-column: 1 / -1; height: 0.8rem; print-color-adjust: exact }
.track > span { flex: none }
.tally { background: var(--repeat) }
.residents { background: var(--neutral) }
.certain { background: var(--certain) }
.possible { background: var(--possible) }
.claimed { background: var(--foreground) }
.claimed.challenged { background: var(--alarm) }

.legend {
  display: flex;
  flex-wrap: wrap;
  gap: 0.25rem 1.25rem;
  padding: 0;
  list-style: none;
  font-size: 0.8rem;
  color: var(--muted-foreground);
  print-color-adjust: exact;

  li { display: flex; align-items: center; gap: 0.4rem; margin: 0 }
  i { flex: none; width: 0.75rem; height: 0.75rem; border-radius: 50% }
}

/* Entering things */

.sheet { outline: none }
.sheet h2 { font: 700 1.5rem var(--font-heading) }
.sheet hgroup p { max-width: none; margin-top: 0.25rem }

.fields {
  display: flex;
  flex-flow: row wrap;
  align-items: end;
  gap: 0.75rem;

  > label, > .guarded > label { flex: 1 1 7rem; min-width: 0 }
  > .grow, > .guarded > .grow { flex: 3 1 12rem }
  > button { align-self: end }
  input, select { width: 100% }
}

/* A name reads as a heading until it's pointed at. */
.title {
  display: flex;
  align-items: center;
  gap: 0.25rem;

  input { flex: 1; width: 0; padding-inline: 0.25rem; font: 700 1.1rem var(--font-heading); text-overflow: ellipsis }
  input:not(:hover, :focus) { border-color: transparent; background: none; box-shadow: none }
}

.guarded { display: contents }
.input { white-space: nowrap }
.input input { min-width: 0; width: 100% }

.villages {
  display: grid;
  grid-template-columns: repeat(auto-fill, minmax(min(10rem, 45%), 1fr));
  gap: 0.75rem;
  padding: 0;
  list-style: none;

  > li {
    display: grid;
    grid-template-columns: minmax(0, 1fr);
    align-content: start;
    gap: 0.6rem;
    margin: 0;
    padding: 0.5rem 0.75rem 0.75rem;
    border: 1px solid var(--border);
    border-radius: 0.5rem;
  }
}

.dots {
  display: grid;
  grid-template-columns: repeat(10, 1fr);
  gap: 3px;

  i { aspect-ratio: 1; border-radius: 50%; transition: background-color 0.3s }
  .blank { box-shadow: inset 0 0 0 1px var(--neutral) }
}

.rows {
  padding: 0;
  list-style: none;

  > li { display: flex; align-items: center; gap: 0.5rem; margin: 0; padding-block: 0.5rem; border-bottom: 1px solid var(--border) }
  > li > :first-child { flex: 1; min-width: 0 }
  small { display: block; color: var(--muted-foreground) }
}

.activity > .guarded > input { width: 42% }
.new-fact { max-width: none }

/* Tables */

.sheet table { --row-background: var(--card); --background: var(--card) }
.sheet th, .sheet th * { white-space: normal }
.sheet :is(th, td) { padding-inline: 0.4rem }
.registers { max-height: 70dvh }
.registers td button { width: 100%; min-width: 3.5rem; justify-content: end; font-variant-numeric: tabular-nums }
.registers td:has(button) { vertical-align: top }

/* The names stay in view as the table scrolls, so however long they are, they leave room for a register. */
.registers :is(.name, th > span) { max-width: min(30vw, 14rem); white-space: normal; overflow-wrap: break-word }
.registers .name { width: max-content }
.registers th > span { display: inline-block; max-height: 25dvh; overflow-y: auto; vertical-align: middle }

.register { grid-template-columns: minmax(0, 1fr) }
.register h2 { overflow-wrap: anywhere }
.register td input { width: 100%; min-width: 3rem; text-align: end }
.figures :is(tr, td) { height: auto; padding-block: 0.35rem }
.figures tr:has(.sum) td { border-top: 1px solid var(--foreground); font-weight: 700 }

/* Age bands */

.ladder {
  display: grid;
  grid-template-columns: fit-content(10rem) 1fr;
  align-items: center;
  gap: 0.4rem 1rem;

  dd { position: relative; height: 1.75rem; border-radius: 0.3rem; background: var(--muted); line-height: 1.75rem }
  small { padding-inline: 0.5rem; color: var(--muted-foreground) }
  span { position: absolute; overflow: hidden; border-inline-end: 2px solid var(--card); border-radius: 0.3rem; font-size: 0.75rem; font-weight: 600; text-align: center; white-space: nowrap }
  .certain { color: var(--card) }
  .tally { color: #201500 }
}

/* The report */

.report {
  gap: 1.75rem;
  padding: clamp(1rem, 4vw, 2.75rem);

  section { display: grid; grid-template-columns: minmax(0, 1fr); gap: 0.75rem }
  h2 { font-size: 2rem }
  h3 { font: 700 1.25rem var(--font-heading) }
}

.titled h4 { margin-bottom: 0.4rem; font: 700 1.05rem var(--font-heading) }
.finding { padding-inline-start: 1rem; border-inline-start: 4px solid var(--certain); font: 1.4rem/1.35 var(--font-heading) }
.track.tall { height: 1.75rem }

.pair {
  display: grid;
  grid-template-columns: repeat(auto-fit, minmax(min(16rem, 100%), 1fr));
  align-items: start;
  gap: 1rem 2rem;
}

.working {
  padding: 1rem;
  border: 1px solid var(--border);
  border-radius: 0.5rem;

  h4 { margin-bottom: 0.5rem; font: 700 1.1rem var(--font-heading) }
  .pair { align-items: stretch }
  ol { display: flex; flex-direction: column; gap: 0.45rem; padding: 0; font-size: 0.82rem }
  li { display: grid; grid-template-columns: 1fr auto; gap: 0.1rem 0.5rem; margin: 0 }
  small { grid-column: 1 / -1; font-size: 0.75rem; color: var(--muted-foreground) }
  .track { height: 0.45rem; overflow: hidden; background: var(--muted) }
  .result { margin-top: auto; padding-top: 0.4rem; border-top: 1px solid var(--foreground); font-size: 1rem; font-weight: 600 }
}

/* A phone */

@media screen and (max-width: 36rem) {
  .top { gap: 0.25rem }
  .top h1 { font-size: 1.1rem }
  .top h1 svg, [role=tab]::before { display: none }
  .toolbar { gap: 0 }
  [role=tablist]:has(> :nth-child(3)) { justify-content: space-between; gap: 0 }
  .rows > .activity { flex-wrap: wrap }
  .rows > .activity > .title { flex-basis: 100% }
  .activity > .guarded > input { flex: 1 }
  .ladder { grid-template-columns: 1fr; gap: 0.15rem }
  .sheet :is(table, th), .reached { font-size: 0.75rem }
  .figures .wrap { min-width: 4rem }
  .sheet :is(th, td) { padding-inline: 0.2rem }
}

/* Paper */

@media print {
  html, body { background: none }
  .top, .welcome, .quarters, .summary, .glance, .sharing, [role=tablist] { display: none }
  .desk, main, [role=tabpanel], .report { display: block; padding: 0; border: 0 }
  .report > * { margin-bottom: 1.5rem }
  .report section:not(.overlap, :has(.working)), .working { break-inside: avoid }
  .report h3, .report h3 + p, .titled h4 { break-after: avoid }
}
