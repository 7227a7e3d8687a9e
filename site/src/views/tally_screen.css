.groups { margin: 0; padding: 0; list-style: none }
.groups li { margin: 0; padding-block: 0.6rem; border-top: 1px solid var(--rule); break-inside: avoid }
.groups p, h3 { margin-block: 0 }
.verdict { display: flex; gap: 0.6rem; align-items: center }
.verdict h3 { flex: 1; min-width: 0; font-size: 1.05rem; overflow-wrap: anywhere }
.verdict p { font-variant-numeric: tabular-nums }
.why, .left-here { margin-inline-start: calc(1.9em + 0.6rem); max-width: none; overflow-wrap: anywhere }
.why { color: var(--muted-foreground) }
.left-here { display: flex; flex-wrap: wrap; gap: 0 0.4em; align-items: center; break-inside: avoid }
section { min-width: 0; margin-top: 0 }
section h3 { margin-bottom: 0.5rem; font-size: 1.2rem; break-after: avoid }

@media print {
  .groups, section { margin-top: 0.9rem }
}
