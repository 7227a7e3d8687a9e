.chart { display: block; width: 100% }
text { font-size: 11px; fill: var(--muted-foreground) }
.grid { stroke: var(--rule); stroke-width: 0.7 }

.dot { fill: var(--hue); stroke: var(--sheet); stroke-width: 0.8; transition: opacity 0.2s }
.dot.waiting { stroke: light-dark(#b3261e, #ff3b2f); stroke-width: 1.8 }
.dot:hover { cursor: pointer; stroke: var(--foreground); stroke-width: 2 }
.faded .dot { opacity: 0.25 }

.limits {
  fill: var(--hue);
  fill-opacity: 0.12;
  stroke: var(--hue);
  stroke-dasharray: 5 4;
  pointer-events: none;
}
