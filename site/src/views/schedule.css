.stretches { display: grid; gap: 4px; margin: 0; padding: 0; list-style: none }

.stretch {
  margin: 0;
  padding: 0.55rem 0.8rem;
  border-radius: 8px;
  background: color-mix(in srgb, var(--tone) 13%, var(--card));
}

.when { min-width: 4.75rem; color: var(--muted-foreground); font-variant-numeric: tabular-nums }
.what { color: var(--tone-text); font-weight: 600 }

/* Breaks and free time are quieter, so that the work stands out. */
.tone-rest, .tone-free { padding-block: 0.15rem; background: none }
.tone-rest .what, .tone-free .what { font-weight: 400 }
