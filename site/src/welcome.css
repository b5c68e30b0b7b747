.welcome { display: grid; gap: 2.5rem; align-content: center; align-items: center; max-width: 72rem; min-height: 92dvh; margin-inline: auto; padding: 1.5rem }

@media (min-width: 56rem) {
  .welcome { grid-template-columns: minmax(0, 1fr) 22rem }
  h1 { font-size: 2.5rem }
  p { max-width: 34rem; font-size: 1.1rem }
}
