.sheet { display: grid; gap: 0.9rem }
.sheet > *, .lane { margin-block: 0 }
.heading { display: flex; flex-wrap: wrap; gap: 0 1rem; justify-content: space-between }
h2 { font-size: 1.4rem }
.stamp, .key { font-size: 0.82rem; color: var(--muted-foreground) }
.key, .caution { display: none }
.sheet:has(.calf) .key { display: block }
.shut, .caution { flex-basis: 100%; max-width: none; font-weight: 600 }

.lanes { display: flex; gap: 0.75rem }
.lane { flex-basis: 0; min-width: 23% }
.lane + .lane { padding-inline-start: 0.75rem; border-inline-start: 1px solid var(--muted-foreground) }
.lane header { display: block; margin-bottom: 0.5rem; padding-bottom: 0.25rem; border-bottom: 4px solid var(--hue) }
h3 { display: flex; flex-wrap: wrap; gap: 0 0.3rem; align-items: center; margin: 0; font-size: 1.2rem }
h3 small { margin-inline-start: auto; font-size: 0.85rem; font-weight: 400 }
.sheet :global(svg) { flex: none; fill: currentColor }

.tags { margin: 0; padding: 0; column-gap: 0.5rem; list-style: none; font: 1rem/1.6 var(--font-sans) }
.tags li { display: flex; gap: 0.35em; align-items: center; font-variant-numeric: tabular-nums }
.tags li::before {
  content: "";
  flex: none;
  width: 0.75em;
  height: 0.75em;
  border: 1px solid var(--muted-foreground);
}
.tags .calf::before { border-radius: 50% }
.tags .calf { font-style: italic }
.sided b { display: flex; gap: 0.15em; align-items: center; font-size: 0.85em; font-style: normal }

@media screen and (max-width: 44rem) {
  .lanes { flex-direction: column }
  .lane { flex-basis: auto }
  .lane + .lane { padding: 0; border: 0 }
}

@media print {
  /* A browser repeats a table's header on each page. */
  .sheet { display: table; table-layout: fixed; width: 100%; padding: 0; border: 0 }
  .sheet > header { display: table-header-group; break-inside: avoid }
  .heading { padding-bottom: 0.9rem }
  .caution { display: block }
  .lanes + .tags, .key { margin-top: 0.9rem }
  .sheet + .sheet { break-before: page }
  .tags { font-size: 10pt; line-height: 1.45; column-gap: 0.25rem }
  .tags li { gap: 0.25em; break-inside: avoid }

  /* A long list runs on to a page without the sides' headings, so each tag has its own arrow. */
  .left li::after { content: "←" }
  .straight li::after { content: "↑" }
  .right li::after { content: "→" }
}
