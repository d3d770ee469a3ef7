.ribbon { padding-bottom: 0.8rem }
.band { position: relative; height: 3.25rem }

.block {
  position: absolute;
  inset-block: 0;
  container-type: inline-size;
  display: flex;
  align-items: center;
  overflow: hidden;
  border-radius: 6px;
  outline: 1px solid var(--card);
  background-color: var(--tone);
  color: #1c1a17;
  font-size: 0.75rem;
  font-weight: 500;
  line-height: 1.2;
}

.logged .tone-deep { color: light-dark(white, #1c1a17) }

.planned .block {
  border-bottom: 5px solid var(--tone);
  background-color: color-mix(in srgb, var(--tone) 28%, var(--card));
  color: var(--tone-text);
}

.warm-up { background-image: repeating-linear-gradient(135deg, transparent 0 3px, var(--card) 3px 5px) }

/* A block has a label only if there's room to read it. */
.block span { display: none; overflow: hidden; padding-inline: 0.35rem 0.1rem; text-overflow: ellipsis }
@container (min-width: 3.4rem) {
  .block span { display: -webkit-box; -webkit-box-orient: vertical; -webkit-line-clamp: 2 }
}

.needle {
  position: absolute;
  inset-block: -6px;
  width: 3px;
  translate: -50%;
  border-radius: 2px;
  outline: 2px solid var(--card);
  background: var(--foreground);
  pointer-events: none;
}

.hours, .legend { color: var(--muted-foreground); font-size: 0.75rem }
.hours { position: relative; height: 1.25rem; margin-top: 0.4rem; line-height: 1.25rem }

.hours span {
  position: absolute;
  right: 0;
  overflow: hidden;
  padding-left: 0.3rem;
  border-left: 1px solid var(--input);
  text-overflow: ellipsis;
  white-space: nowrap;
}

.legend { display: flex; flex-wrap: wrap; gap: 0.1rem 1rem; margin: 0.5rem 0 0; padding: 0; list-style: none }
.legend li { margin: 0 }

@media (max-width: 52rem) {
  .hours span:not(:nth-of-type(3n + 1)) { display: none }
}
