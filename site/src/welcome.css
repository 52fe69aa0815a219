.welcome {
  display: grid;
  grid-template-columns: repeat(auto-fit, minmax(min(100%, 21rem), 1fr));
  gap: 2rem 4rem;
  place-content: center;
  align-items: center;
  max-width: 64rem;
  min-height: 100dvh;
  margin-inline: auto;
  padding: 2rem 1rem;
}

h1 { font-size: 2.5rem }
p { font-size: 1.1rem }
.illustration { height: clamp(9rem, 22vw, 18rem) }
