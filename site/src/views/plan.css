.sheets { display: grid; grid-template-columns: minmax(0, 1fr); gap: 1rem }

@media print {
  .sheets { display: block }
}
