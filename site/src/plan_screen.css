.plan { display: grid; grid-template-columns: minmax(0, 1fr); gap: 1.5rem; align-items: start }
.lists { display: grid; grid-template-columns: repeat(auto-fit, minmax(min(24rem, 100%), 1fr)); gap: 1.5rem; align-items: start; order: 1 }

@media screen and (min-width: 64rem) {
  .plan { grid-template: auto 1fr / minmax(0, 1fr) 21rem }
  aside { grid-area: 1 / 2 / 3 / 3 }
}

/* This leaves room for the zoom buttons, which would hide a corner of the sheet. */
.picture :global(.drawing) { padding-bottom: 2rem }

/* A printout has the whole sheet, wherever the screen is zoomed to. */
@media print {
  .picture :global(button) { display: none }
  .picture :global(.zoomable-picture) { scale: none !important; translate: none !important; transition: none !important }
}
