.verdict ul { margin: 0.25rem 0 0; padding: 0; list-style: none }

.words { display: grid; flex: 1; max-width: none; margin: 0; text-align: start }
.words small { color: var(--muted-foreground) }
.stepper { display: flex; align-items: center; gap: 0.5rem }

.cuts { margin: 0; padding: 0; list-style: none }
.cuts li { break-inside: avoid }
.cuts button { display: flex; align-items: center; gap: 0.75rem; width: 100%; padding: 0.45rem 0.5rem; border-radius: var(--radius) }
.cuts button:hover, .cuts button[aria-pressed=true] { background: var(--accent) }
.step-number { display: grid; place-items: center; flex: none; width: 1.7rem; height: 1.7rem; border: 2px solid; border-radius: 50%; color: var(--primary-text); font-size: 0.8rem; font-weight: 700 }

@media print { .stepper { display: none } }
