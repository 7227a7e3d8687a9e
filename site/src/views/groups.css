.workbench {
  display: grid;
  grid-template-columns: minmax(0, 1fr) minmax(0, 1fr);
  gap: 1.5rem;
  align-items: start;
}

.rules, .unordered { display: grid; grid-template-columns: minmax(0, 1fr); gap: 0.5rem }
.unordered { padding-inline-start: 2rem }
.add { border-style: dashed; background: none }

@media (max-width: 60rem) {
  .workbench { grid-template-columns: minmax(0, 1fr) }
}
