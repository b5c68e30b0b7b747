.rows { outline: none }
.part-row { display: grid; grid-template-columns: 1rem minmax(0, 1.4fr) repeat(4, minmax(0, 1fr)) 6.9rem auto; gap: 0.3rem; align-items: end; padding: 0.3rem 0.4rem; border-radius: var(--radius) }
.part-row.selected { background: var(--accent) }
.part-row > strong { line-height: 2.2rem }
label span { color: var(--muted-foreground); font-size: 0.75rem; white-space: nowrap }
input { min-width: 0; padding-inline: 0.45rem; font-variant-numeric: tabular-nums }
select { min-width: 0; padding-inline-start: 0.45rem }
.tools { display: flex; margin-bottom: 0.2rem }

/* A field is too narrow for its message, so that goes under the whole row. */
.part-row :global(.field-error) { order: 1; grid-column: 2 / -1 }

/* Until it's marked, this takes no room. It isn't hidden, or the form would ask its question elsewhere. */
.size-change { order: 1; grid-column: 2 / -1; outline: none; font-weight: 650 }
.size-change:not([aria-invalid="true"]) { position: absolute }
.size-change:not([aria-invalid="true"]) small { display: none }

/* The first row's labels head the columns. */
@media (min-width: 42rem) {
  .part-row + .part-row label span { display: none }
}

/* On a phone, the measurements get a line of their own, and so does the grain. */
@media (max-width: 41.99rem) {
  .part-row { grid-template-columns: 1rem repeat(4, minmax(0, 1fr)); padding-block: 0.6rem }
  label:nth-of-type(1) { grid-column: 2 / 4 }
  label:nth-of-type(2) { grid-column: 2 }
  label:nth-of-type(6) { grid-column: 2 / 4 }
  .tools { grid-area: 1 / 4 / 2 / 6; justify-content: end }
}
