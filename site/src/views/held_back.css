h3 { margin: 0.6rem 0 0.1rem; font: 600 0.82rem var(--font-sans); color: var(--muted-foreground) }
ul { margin: 0; padding: 0; max-height: 14rem; overflow: auto; list-style: none }
li { display: flex; flex-wrap: wrap; gap: 0 0.75rem; align-items: center; padding: 0.15rem 0 }
.reason { flex: auto; color: var(--medicine) }
.goes-to { display: flex; gap: 0.4rem; align-items: center; font-size: 0.82rem }
.goes-to :global(.ear-tag) { font-size: 0.65rem }
