.editor { display: grid; grid-template-columns: minmax(0, 1fr); gap: 1.5rem; align-items: start; max-width: none }
.editor > header { grid-column: 1 / -1 }

@media (min-width: 64rem) {
  .editor { grid-template-columns: minmax(0, 1fr) clamp(37rem, 49vw, 39rem) }

  /* The drawing stays in view beside a long list of parts. */
  .preview { position: sticky; top: 4.5rem }
}
