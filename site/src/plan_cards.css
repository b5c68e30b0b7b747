ul { display: grid; grid-template-columns: repeat(auto-fill, minmax(15rem, 1fr)); gap: 1rem; max-width: none; padding: 0; list-style: none }
li { display: grid; margin: 0 }
a { display: grid; grid-template-rows: auto 1fr auto; gap: 0.7rem; padding: 0.9rem; color: inherit; text-decoration: none }
a:hover { border-color: var(--primary) }
h3 { margin: 0; overflow-wrap: anywhere }
.empty { max-width: none; padding-block: 2rem }
section { border-top: 1px solid var(--border) }
