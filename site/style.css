@import "stet/look";

/* The build works out the page's colors from this one. `stet doc PAGE-PARTS.look` has the other settings, and the classes. */
@palette { color: #1f5c4d; gray: warm }

:root { --radius: 0.4rem }

/* A form's fields, side by side where there's room. */
.fields { display: grid; grid-template-columns: repeat(auto-fit, minmax(9rem, 1fr)); gap: 1rem; align-items: start }

.sign-in { width: 100%; max-width: 24rem; margin-inline: auto }
.signed-out { visibility: hidden }
.sign-in-again { width: 26rem; border: 0; background: none; box-shadow: none }
.sign-in-again[open] { display: grid; gap: 1rem }
.sign-in-again > .row { order: -1 }
.sign-in-again::backdrop { background: var(--background) }
fieldset[name=code] { display: contents }

/* A sheet is twice as long as it's wide, so the screens take more of the window than usual. */
@media screen and (min-width: 64rem) {
  .shell > main:not(.narrow) { max-width: 88rem; padding-inline: 2.5rem }
  .shell > header { padding-inline: max(2.5rem, 50% - 41.5rem) }
}

.alert, form.card { max-width: none }
.stats { margin-block: 1.5rem }
h1 { overflow-wrap: anywhere }

@media print { .screen-only, .shell > header { display: none } }
