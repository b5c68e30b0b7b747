.milestones { display: grid; gap: 0.9rem; margin: 0; padding: 0; list-style: none }
.milestones li { display: flex; gap: 0.7rem; color: var(--muted-foreground) }
.milestones li > div { display: grid; align-content: start }
.milestones :global(svg) { flex: none; width: 1.35rem; height: 1.35rem }
.milestones .done { color: var(--primary-text) }
.done strong { color: var(--foreground) }
small { color: var(--muted-foreground) }
.autograph { font: italic 1.25rem/1.4 Georgia, "Times New Roman", serif; overflow-wrap: anywhere }

.next { outline: none }
.next:empty { display: none }
.next > :global(button) { width: 100% }

@media print { .milestones { grid-template-columns: repeat(4, 1fr) } }
