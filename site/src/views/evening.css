.totals { display: grid; grid-template-columns: repeat(auto-fit, minmax(8.5rem, 1fr)); gap: 0.75rem; margin: 0.25rem 0 }

.totals div {
  padding: 0.8rem 1rem;
  border-bottom: 5px solid var(--tone);
  border-radius: 10px;
  background: var(--card);
}

.totals dt { color: var(--muted-foreground) }
.totals dd { margin: 0; color: var(--tone-text); font-size: 1.7rem; font-weight: 600 }
