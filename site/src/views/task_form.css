.details { display: flex; flex-wrap: wrap; align-items: center; gap: 0.6rem }
.details .input { width: 5.5rem }
.details button { margin-inline-start: auto }
.reveal { justify-self: start; align-self: start; color: var(--muted-foreground) }
