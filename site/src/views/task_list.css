.task-done .title { text-decoration: line-through }
.task-done .title, .task-postponed .title { color: var(--muted-foreground) }
