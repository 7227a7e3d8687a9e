.whole { white-space: normal }
.choices { display: flex; gap: 0.5rem }
