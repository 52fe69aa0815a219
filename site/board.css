/* Ties, as lines and labels on a figure. */
.lines .tie { stroke: var(--ink); stroke-width: 1.5 }
.lines .proposed { stroke: var(--picked); stroke-width: 2.5; stroke-dasharray: 7 5 }
.lines .clashing { stroke: #c81e1e; stroke-width: 3.5 }

.tie-label {
  position: absolute;
  display: flex;
  gap: 0.15rem;
  align-items: center;
  width: auto;
  padding: 0.1rem 0.45rem;
  translate: -50% -50%;
  border: 1px solid var(--ink);
  border-radius: 1rem;
  background: #fff;
  color: var(--ink);
  font-size: 0.72rem;
  font-weight: 650;
  line-height: 1.3;
  white-space: nowrap;
}

.tie-label svg { width: 0.75rem; height: 0.75rem }
button.tie-label:hover { background: var(--ink); color: #fff }
.tied { font-weight: 600 }

/* The board, where layers are picked. */
.board { display: grid; gap: 1rem; outline: none }
.board .borehole > div { cursor: pointer }

/* Wedges are faint while someone is at work, so that the beds that they've tied stand out. */
.board .fill.untied { opacity: 0.6 }

button.layer:hover { background: var(--accent) }

button.layer[aria-pressed="true"], button.layer.in-the-way {
  z-index: 1;
  outline: 2px solid var(--mark);
  outline-offset: -2px;
  background: color-mix(in srgb, var(--mark) 9%, var(--card));
}

button.layer[aria-pressed="true"] { --mark: var(--picked) }
button.layer.in-the-way { --mark: var(--destructive) }

/* This stays in view however long the logs are. */
.prompt {
  position: sticky;
  bottom: 0.75rem;
  z-index: 2;
  display: flex;
  flex-wrap: wrap;
  gap: 0.4rem 0.75rem;
  align-items: center;
  min-height: 3.5rem;
  padding: 0.5rem 1rem;
  border: 1px solid var(--border);
  border-radius: var(--radius);
  background: var(--card);
  box-shadow: 0 2px 12px #0002;
}

.prompt > p { flex: 1 1 15rem; max-width: none; margin: 0 }
.prompt > svg { flex: none; color: var(--primary-text) }

.prompt.refused {
  border-color: var(--destructive);
  background: color-mix(in srgb, var(--destructive) 8%, var(--card));
}

.prompt.refused > svg { color: var(--destructive) }

@media (width < 48rem) { .prompt { bottom: 4.25rem; font-size: 0.875rem } }
@media print { .prompt { display: none } }
