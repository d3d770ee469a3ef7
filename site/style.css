@import "stet/look";

@palette { color: #5b54d6; gray: warm }

:root {
  --radius: 10px;
  --font-heading: "Iowan Old Style", Charter, Georgia, "Liberation Serif", serif;
  --font-size: 0.9375rem;
}

html, body { background: light-dark(#f6f3ec, #121110) }
h2 { font-family: var(--font-heading); letter-spacing: -0.01em }

/* Each way of spending time has one color everywhere, and a darker one for text. */
.tone-deep { --tone: light-dark(#5b54d6, #8f89f7); --tone-text: light-dark(#463fb5, #b9b5ff) }
.tone-small { --tone: light-dark(#62aee0, #5aa9dd); --tone-text: light-dark(#19628f, #9bd0f3) }
.tone-rest { --tone: light-dark(#6cc094, #58b686); --tone-text: light-dark(#1e6b45, #92dcb5) }
.tone-appointment { --tone: light-dark(#ebb757, #dba848); --tone-text: light-dark(#7d5509, #f0cc88) }
.tone-interruption { --tone: light-dark(#ea7561, #ec7f6c); --tone-text: light-dark(#a93522, #f8aea1) }
.tone-free { --tone: light-dark(#cfc9bc, #57534c); --tone-text: var(--muted-foreground) }

.page {
  display: grid;
  grid-template-columns: minmax(0, 1fr);
  gap: 1rem;
  max-width: 78rem;
  margin-inline: auto;
  padding: 0.9rem clamp(0.75rem, 3vw, 2rem) 3rem;
}

.desk { display: grid; grid-template: auto 1fr / minmax(0, 1fr) 26rem; gap: 1rem; align-items: start }
.desk > .pile { grid-area: 1 / 2 / span 2 }
.pile { display: grid; grid-template-columns: minmax(0, 1fr); gap: 1rem }

.panel {
  padding: 1.1rem 1.25rem;
  border: 1px solid var(--border);
  border-radius: 16px;
  background: var(--card);
}

.panel > header {
  display: flex;
  flex-wrap: wrap;
  align-items: baseline;
  justify-content: space-between;
  gap: 0.25rem 1rem;
  margin-bottom: 0.7rem;
}

.panel > header h2 { margin: 0; font-size: 1.25rem }

/* The large card that says what to do now takes its color from the activity. */
.hero {
  padding: 1.75rem 2rem;
  border-color: color-mix(in srgb, var(--tone) 35%, var(--card));
  background: color-mix(in srgb, var(--tone) 12%, var(--card));
  transition: background-color 0.6s, border-color 0.6s;
}

.hero h2 { margin: 0; font-size: clamp(1.6rem, 3vw, 2.1rem); line-height: 1.15; overflow-wrap: anywhere }
.hero .row { align-items: center }
.hero button { min-height: 2.5rem; padding-inline: 0.9rem }
.hero button:not(.primary, :hover) { background: var(--card); box-shadow: inset 0 0 0 1px var(--border) }
.eyebrow { color: var(--tone-text); font-size: 0.75rem; font-weight: 700; letter-spacing: 0.08em; text-transform: uppercase }

.swatch {
  display: inline-block;
  flex: none;
  width: 0.6rem;
  height: 0.6rem;
  margin-inline-end: 0.4rem;
  border-radius: 3px;
  background: var(--tone);
}

/* A row of a list has a title with small print under it, and then its buttons. */
.entry { display: flex; flex: 1; align-items: center; gap: 0.6rem; min-width: 0 }
.entry-text { flex: 1; min-width: 0; overflow-wrap: anywhere }
.entry-text .title { font-weight: 500 }
.entry-text small { display: block; font-weight: 400; color: var(--muted-foreground) }
.entry-text small.warning { color: var(--warning) }

.panel :is(table, thead, tr, th, td) { background-color: var(--card) }
.fields { display: grid; grid-template-columns: repeat(2, minmax(0, 1fr)); gap: 0.75rem; align-items: start }
.adder { gap: 0.6rem; margin-top: 0.9rem; padding-top: 0.9rem; border-top: 1px solid var(--border) }

@media (max-width: 62rem) {
  .desk { grid-template: none / minmax(0, 1fr) }
  .desk > .pile { grid-area: auto }
}

@media (max-width: 36rem) {
  .panel { padding-inline: 0.9rem }
  .hero button { flex-grow: 1; padding-inline: 0.5rem }
}
