.workbench {
  display: grid;
  grid-template-columns: minmax(0, 1fr) minmax(0, 1fr);
  gap: 1.5rem;
  align-items: start;
}

.rules { display: grid; gap: 0.6rem }

@media (max-width: 60rem) {
  .workbench { grid-template-columns: minmax(0, 1fr) }
}
