/* The links between an exercise's screens. */
.screens { display: flex; gap: 1.5rem; border-bottom: 1px solid var(--border) }

.screens a {
  margin-bottom: -1px;
  padding: 0.5rem 0;
  border-bottom: 2px solid transparent;
  color: var(--muted-foreground);
  font-weight: 550;
  text-decoration: none;
}

.screens a:hover { color: var(--foreground) }
.screens a[aria-current] { border-color: var(--primary); color: var(--foreground) }

/* A tie that's in the picture being compared with is blue, and any other is orange and dashed. */
.agreed { --verdict: light-dark(#17568f, #8cc2f5) }
.departs { --verdict: light-dark(#b84500, #ffab73) }
.lines .agreed, .lines .departs { fill: var(--verdict); stroke: var(--verdict) }
.lines line.departs, .lines .departs line { stroke-dasharray: 9 4 }
.band { stroke: var(--paper); stroke-opacity: 0.7 }
.tie-label.mine:is(.agreed, .departs) { background: var(--verdict); color: #fff }
.tie-label:is(.agreed, .departs) { border-color: var(--verdict); color: var(--verdict) }

.badge:is(.agreed, .departs) {
  background: color-mix(in srgb, var(--verdict) 12%, transparent);
  color: var(--verdict);
}

.legend {
  display: flex;
  flex-wrap: wrap;
  gap: 0.25rem 1.5rem;
  justify-content: center;
  max-width: none;
  color: var(--muted-foreground);
  font-size: 0.85rem;
}

.legend > span::before {
  content: "";
  display: inline-block;
  width: 1.5rem;
  margin-inline-end: 0.4rem;
  border-top: 3px solid var(--verdict);
  vertical-align: middle;
}

.legend > .departs::before { border-top-style: dashed }
.tally { display: inline-flex; gap: 0.5rem; align-items: center; white-space: nowrap }
.tally progress { width: 5rem }
.screens + .stats > div { padding-top: 0; border: 0 }

/* Tabs that only change the picture are quieter than the links above them. */
.switcher {
  gap: 0;
  width: fit-content;
  max-width: 100%;
  padding: 3px;
  border: 0;
  border-radius: var(--radius);
  background: var(--muted);
  box-shadow: none;
}

.switcher [role="tab"] {
  min-height: 0;
  margin: 0;
  padding: 0.3rem 0.7rem;
  border: 0;
  border-radius: var(--radius);
  box-shadow: none;
}

@media (width < 30rem) { .switcher [role="tab"] { padding-inline: 0.4rem; font-size: 0.8rem } }
.switcher [aria-selected="true"] { background: var(--card); box-shadow: 0 1px 2px #0003 }
