.sample {
  display: flex;
  flex-wrap: wrap;
  align-items: center;
  gap: 0.5rem;
  padding: 0.5rem 0.6rem 0.5rem 1.25rem;
  border-radius: 16px;
  background: #2b2850;
  color: white;
}

.clock { min-width: 5.5rem; font-size: 1.1rem; font-variant-numeric: tabular-nums }
p { flex: 1 1 13rem; margin: 0 }
