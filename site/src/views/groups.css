.workbench {
  display: grid;
  grid-template-columns: minmax(0, 1fr) minmax(0, 1fr);
  gap: 1.5rem;
  align-items: start;
}

.rules, .unordered { display: grid; grid-template-columns: minmax(0, 1fr); gap: 0.5rem }
.unordered { padding-inline-start: 2rem }
.rules :global(.rule-list) { display: grid; gap: 0.5rem; margin: 0 }
.rules :global(.rule-list > li) { gap: 0; margin: 0; padding: 0; border: 0; background: none }
.rules :global(.rule-list > li > button) { flex: none; width: 2rem; margin: 0 }
.add { border-style: dashed; background: none }

.next-step { align-items: end }
.outcome { position: sticky; top: 4.5rem; display: grid; gap: 1rem }
.legend { font-size: 0.82rem; color: var(--muted-foreground); text-align: center }

@media (max-width: 60rem) {
  .workbench { grid-template-columns: minmax(0, 1fr) }
}
