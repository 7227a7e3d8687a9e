.dose { display: grid; flex: 1; grid-template-columns: 1fr 9.5rem 6rem; gap: 0.5rem; min-width: 0 }
input { min-width: 0; width: 100% }

@media (max-width: 36rem) {
  .dose { grid-template-columns: 1fr 6rem }
  label:first-child { grid-column: 1 / -1 }
}
