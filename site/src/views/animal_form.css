form { max-width: none }
.fields { display: grid; grid-template-columns: 1fr 1fr; gap: 0.75rem; align-items: end }
.fields :global(:is(input, select)) { min-width: 0; width: 100% }
.treatment { display: flex; gap: 0.25rem; align-items: end; padding-top: 0.75rem; border-top: 1px dashed var(--rule) }
footer { justify-content: end }
