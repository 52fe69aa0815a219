@import "stet/look";
@import "./rocks.css";
@import "./figure.css";
@import "./board.css";
@import "./results.css";

/* The build works out the colors of the page from this one, which is the red of oxidized lava. */
@palette { color: #a8481f; gray: warm }

:root { --picked: #2470d4 }

/* Two logs and a cross section need more room than the look gives a page. */
.shell > main.flow:not(.narrow) { max-width: 88rem }
@media (width >= 56rem) { .shell > header { padding-inline: max(2rem, (100% - 84rem) / 2) } }

/* For what people have written. */
.prose { max-width: 60rem; white-space: pre-line; overflow-wrap: anywhere }
p.alert { max-width: none }
h1 { overflow-wrap: anywhere }

/* A grid of cards, each of which is covered by one link. */
.cards {
  display: grid;
  grid-template-columns: repeat(auto-fill, minmax(min(100%, 19rem), 1fr));
  gap: 1rem;
  padding: 0;
  list-style: none;
}

.cards > .card { position: relative; display: grid; align-content: start; gap: 0.6rem; margin: 0 }
.cards > .card:hover { border-color: var(--primary) }
.cards :is(h3, p) { margin: 0 }
.covering { color: inherit; text-decoration: none; overflow-wrap: anywhere }
.covering::after { content: ""; position: absolute; inset: 0; z-index: 1 }

.sign-in { width: 100%; max-width: 24rem; margin-inline: auto }
.signed-out { visibility: hidden }
.sign-in-again { width: 26rem; border: 0; background: none; box-shadow: none }
.sign-in-again[open] { display: grid; gap: 1rem }
.sign-in-again > .row { order: -1 }
.sign-in-again::backdrop { background: var(--background) }
fieldset[name=code] { display: contents }
