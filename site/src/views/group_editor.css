.editor { display: grid; gap: 0.75rem; padding-top: 0.75rem; border-top: 1px dashed var(--rule) }
.naming { display: flex; flex-wrap: wrap; gap: 0.5rem 1rem; align-items: end }
.naming > label:last-child { padding-bottom: 0.45rem }
.name { flex: 1; min-width: 10rem }

fieldset { display: grid; gap: 0.4rem; min-width: 0 }
.clause-row { display: flex; flex-wrap: wrap; gap: 0.25rem 0.4rem; align-items: center }
.clause-row button { margin-inline-start: auto }
.topic { width: 7rem; color: var(--muted-foreground) }

.truck-fields { display: grid; grid-template-columns: 2fr 3fr 3fr 4.5fr; gap: 0.5rem }
.truck-fields input { min-width: 0; width: 100% }
footer { display: flex; justify-content: space-between }

@media (max-width: 36rem) {
  .topic { width: 100%; font-size: 0.85rem }
  .truck-fields { grid-template-columns: 1fr 1fr }
}
