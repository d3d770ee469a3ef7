.bars { display: grid; align-items: center; min-width: 6rem }
.bars > div { grid-area: 1 / 1 }

.estimated {
  height: 1.35rem;
  border-right: 2px solid var(--tone-text);
  background: color-mix(in srgb, var(--tone) 20%, var(--card));
}

.spent { height: 0.55rem; border-radius: 0 3px 3px 0; background: var(--tone) }
