.well { display: grid; gap: 0.5rem; min-width: 0 }
.well > .row { align-items: start }
legend { float: left; font-size: 1.05rem; font-weight: 650 }

.layer-row {
  display: grid;
  grid-template-columns: 4.5rem 4.5rem 7rem 11rem minmax(0, 1fr) 4.75rem;
  gap: 0.5rem;
  align-items: start;
}

.headings { margin-top: 0.5rem; color: var(--muted-foreground); font-size: 0.82rem }
.name, .from { display: flex; gap: 0.5rem; align-items: center; min-height: 2.25rem }
.buttons { display: flex; justify-content: end }
small.danger { white-space: nowrap }
input, select { width: 100%; max-width: none }

@media (width < 56rem) {
  .headings { display: none }

  .layer-row {
    grid-template-columns: 4rem 3.5rem minmax(0, 1fr) 5.5rem;
    padding-top: 0.5rem;
    border-top: 1px solid var(--border);
  }

  .from::after { content: "to" }
  .buttons { grid-area: 1 / 4 }
  .rock-field, .description-field { grid-column: 1 / -1 }
}
