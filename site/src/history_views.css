.note { white-space: pre-wrap; overflow-wrap: anywhere }
.history { display: grid; gap: 0.75rem; margin: 0; padding: 0; list-style: none }
.history li { padding-inline-start: 0.75rem; border-inline-start: 2px solid var(--border) }
p { margin: 0 }
