.group {
  display: grid;
  gap: 0.5rem;
  flex: 1;
  min-width: 0;
  padding: 0.7rem 0.9rem;
  background: var(--sheet);
  border: 1px solid var(--rule);
  border-radius: var(--radius);
}

.open { border-color: var(--hue); box-shadow: 0 0 0 1px var(--hue) }

.group > * { margin-block: 0 }

.group-heading {
  display: grid;
  grid-template: "tag name tally edit" "tag clauses tally edit" / auto minmax(0, 1fr) auto auto;
  gap: 0 0.75rem;
  align-items: center;
}

.group-heading > :global(.ear-tag) { grid-area: tag }
.group-heading > button { grid-area: edit }
.group-name { grid-area: name; display: flex; flex-wrap: wrap; gap: 0 0.5rem; align-items: center }
h2 { margin: 0; font-size: 1.15rem; overflow-wrap: anywhere }

.clauses { grid-area: clauses; display: flex; flex-wrap: wrap; gap: 0.25rem; margin: 0.15rem 0 0; font-size: 0.82rem }
.clause {
  padding: 0.05rem 0.5rem;
  border-radius: 1rem;
  background: color-mix(in srgb, var(--hue) 22%, transparent);
}

.tally { grid-area: tally; display: grid; text-align: end; white-space: nowrap; font-variant-numeric: tabular-nums }
.tally small { color: var(--muted-foreground) }

.trucks, .turned-away { font-size: 0.82rem; color: var(--muted-foreground) }
.trucks { display: grid; gap: 0.2rem; margin: 0; padding: 0; list-style: none }
.trucks li, .turned-away span { display: flex; gap: 0.45rem; align-items: center }
.gauge { flex: 1; height: 0.5rem; border-radius: 1rem; background: var(--rule); overflow: hidden }
.gauge span { display: block; height: 100%; background: var(--hue); transition: width 0.3s }
.turned-away { display: flex; flex-wrap: wrap; gap: 0.2rem 1rem }
.held { color: var(--medicine) }

@media (max-width: 36rem) {
  .group-heading {
    grid-template-areas: "tag name tally edit" "clauses clauses clauses clauses";
    gap: 0.3rem 0.5rem;
  }
}
