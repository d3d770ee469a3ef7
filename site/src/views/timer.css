.timer { display: grid; grid-template-columns: 14rem minmax(0, 1fr); align-items: center; gap: 2rem }
.timer .stack { --gap: 0.6rem }

/* The advice always has room for two lines, so the buttons stay where they are. */
.advice { min-height: 2lh; margin-bottom: 0.3rem }

.dial { display: grid; place-items: center; text-align: center }
.dial > * { grid-area: 1 / 1 }
.dial > div { z-index: 1 }
.dial svg { width: 100%; rotate: -90deg }
.dial strong { display: block; font-size: 2.6rem; font-weight: 500; line-height: 1.1; font-variant-numeric: tabular-nums }

circle { fill: none; stroke: color-mix(in srgb, var(--tone) 25%, var(--card)); stroke-width: 6 }
.face { fill: var(--card) }
.ticks { stroke-width: 2; stroke-dasharray: 0.12 0.88 }
.left { stroke: var(--tone); transition: stroke 0.6s }

.facts {
  display: flex;
  gap: 2rem;
  margin: 0.5rem 0 0;
  padding-top: 0.8rem;
  border-top: 1px solid color-mix(in srgb, var(--tone) 30%, var(--card));
}

.facts dt { color: var(--muted-foreground); font-size: 0.75rem; white-space: nowrap }
.facts dd { margin: 0; font-weight: 600; overflow-wrap: anywhere }

@media (max-width: 40rem) {
  .timer { grid-template-columns: minmax(0, 1fr); gap: 1rem; padding-block: 1rem }
  .dial { width: 13rem; margin-inline: auto }
}
