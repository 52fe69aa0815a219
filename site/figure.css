/* The figure: two boreholes, and the space between them. */
.figure {
  --ink: #2b1d12;
  --paper: #fbf8f3;
  display: grid;
  grid-template-columns: var(--borehole, 2.25rem) 1fr var(--borehole, 2.25rem);
  height: 100%;
  background: var(--paper);
  color: var(--ink);
  direction: ltr;
}

.borehole, .between { position: relative }

.borehole > div {
  position: absolute;
  inset-inline: 0;
  display: grid;
  place-items: center;
  outline: 1px solid var(--ink);
  outline-offset: -0.5px;
  font-size: 0.7rem;
  font-weight: 650;
  line-height: 1;
}

.borehole span { padding: 1px 2px; border-radius: 2px; background: var(--rock) }
.borehole > .marked { z-index: 1; outline: 3px solid var(--picked) }

.fill, .lines, .leader, .axis { position: absolute; inset: 0; width: 100%; height: 100% }

/* The halves of a bed overlap slightly, or a hairline would show where they meet. */
.fill[data-layer^="B"] { left: -2px; width: calc(100% + 2px) }

.lines { pointer-events: none }
.lines * { vector-effect: non-scaling-stroke }
.contact { stroke: var(--ink); stroke-opacity: 0.5; stroke-width: 1 }

.axis span {
  position: absolute;
  right: 0;
  translate: 0 -50%;
  color: var(--muted-foreground);
  font-size: 0.68rem;
  font-variant-numeric: tabular-nums;
  white-space: nowrap;
}

.axis span::after, .right > .axis span::before {
  content: "";
  display: inline-block;
  width: 4px;
  margin-left: 2px;
  border-top: 1px solid;
  vertical-align: middle;
}

.right > .axis span { right: auto; left: 0 }
.right > .axis span::after { content: none }

/* This tick is a pointer, since a dash before an elevation would read as a minus sign. */
.right > .axis span::before {
  margin: 0 3px 0 0;
  border-top-width: 6px;
  clip-path: polygon(0 50%, 100% 0, 100% 100%);
}

.thumbnail { --borehole: 0.6rem; height: 9rem }
.thumbnail span { display: none }
.thumbnail .rock { background-image: none }

/* The logs: each well's rows, their leaders, and the figure in the middle. */
.logs {
  display: grid;
  grid-template:
    "left-name left-name note right-name right-name" auto
    "left left-leaders picture right-leaders right" minmax(24rem, auto)
    / minmax(0, 1fr) 3.5rem minmax(0, 1.25fr) 3.5rem minmax(0, 1fr);
  row-gap: 0.5rem;
}

.well-name {
  display: flex;
  gap: 0.5rem;
  align-items: center;
  margin: 0;
  font-size: 1.05rem;
  overflow-wrap: anywhere;
}

.well-name.left { grid-area: left-name }
.well-name.right { grid-area: right-name; padding-left: 3.5rem }

.scale-note {
  grid-area: note;
  align-self: end;
  margin: 0;
  color: var(--muted-foreground);
  font-size: 0.8rem;
  text-align: center;
}

.picture { grid-area: picture; position: relative }
.leaders { position: relative }
.leaders.left { grid-area: left-leaders }
.leaders.right { grid-area: right-leaders }
.leaders > .leader { background: var(--rock); opacity: 0.3 }

.log { display: grid; grid-auto-rows: 1fr; margin: 0; padding: 0; list-style: none }
.log.left { grid-area: left }
.log.right { grid-area: right }
.log > li { display: grid; margin: 0 0 -1px; min-width: 0 }

.layer {
  display: grid;
  align-content: center;
  justify-content: stretch;
  gap: 0.15rem;
  padding: 0.4rem 0.6rem;
  border: 1px solid var(--border);
  border-radius: 0;
  background: var(--card);
  text-align: start;
  white-space: normal;
  overflow-wrap: anywhere;
}

.layer-heading { display: flex; flex-wrap: wrap; gap: 0.1rem 0.45rem; align-items: center }
.depths, .description { color: var(--muted-foreground); font-size: 0.82rem; line-height: 1.3 }
.depths { font-variant-numeric: tabular-nums }

/* This is as wide untied as tied, so that making a tie doesn't move the rows. */
.outcome { min-width: 4.25rem; margin-inline-start: auto; font-size: 0.78rem; text-align: end }

.layer-heading .code, .well-name .code {
  min-width: 1.7rem;
  padding: 0.05rem 0.25rem;
  border-radius: 4px;
  background: var(--rock, var(--foreground));
  color: #2b1d12;
  font-size: 0.78rem;
  font-weight: 700;
  text-align: center;
}

.well-name .code { color: var(--background) }

/* On a narrow screen, the figure goes above the logs, which stand side by side. */
@media (width < 56rem) {
  .logs {
    grid-template:
      "note note" auto
      "picture picture" 22rem
      "left-name right-name" auto
      "left right" auto
      / minmax(0, 1fr) minmax(0, 1fr);
    column-gap: 0.5rem;
  }

  .well-name.right { padding: 0 }
  .leaders.left { grid-area: picture; width: 2rem }
  .picture { margin-left: 2rem }
  .leaders.right, .leader { display: none }
  .log { grid-auto-rows: auto; align-content: start }
  .outcome { margin: 0; text-align: start }
}
