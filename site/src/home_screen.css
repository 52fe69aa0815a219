.cards {
  display: grid;
  grid-template-columns: repeat(auto-fill, minmax(min(100%, 19rem), 1fr));
  gap: 1rem;
  margin: 0;
  padding: 0;
  list-style: none;
}

.card { position: relative; display: grid; align-content: start; gap: 0.4rem; margin: 0 }
.card:hover { border-color: var(--primary) }
h3 { margin: 0.5rem 0 0; overflow-wrap: anywhere }
h3 a { color: inherit; text-decoration: none }

/* The title's link covers its whole card. */
h3 a::after { content: ""; position: absolute; inset: 0 }
