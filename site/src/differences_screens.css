h2 { margin: 0; font-size: 1.05rem; overflow-wrap: anywhere }
h3 { margin: 0 }

.comparison {
  display: grid;
  grid-template-columns: repeat(auto-fit, minmax(min(100%, 20rem), 1fr));
  gap: 2rem;
  align-items: start;
  margin-top: 1rem;
}

figure {
  display: grid;
  grid-template: auto 32rem auto / 2.25rem minmax(0, 1fr);
  gap: 0.5rem 0;
  margin: 0;
}

figcaption { color: var(--foreground); font-size: 1rem; font-weight: 650; overflow-wrap: anywhere }
figcaption, figure > small { grid-column: 2 }
.scale { position: relative; grid-column: 1 }
