svg {
  --dirt: light-dark(#efe0bd, #4a3f2b);
  display: block;
  width: 100%;
  padding-bottom: 2.4rem; /* The zoom buttons go here. */
  background: light-dark(#c5d8a4, #202a1b);
}

text { font-size: 14px; fill: var(--foreground) }
.lane { fill: none; stroke: var(--dirt); stroke-width: 22 }
.side { font-size: 12px; fill: light-dark(#394826, #b5c79c) }

.corral rect { fill: color-mix(in srgb, var(--hue) 12%, var(--sheet)); stroke: var(--hue); stroke-width: 2.5 }
.corral.tint-pen rect { fill: var(--dirt) }
.name { font-weight: 700 }
.count { font-variant-numeric: tabular-nums }

.beast { stroke: #2b2418; stroke-width: 0.55 }
.body { fill: var(--hue) }
.face { fill: #fffaf0; stroke-linejoin: round }

.gate circle { fill: #4b3b26; stroke: #fffaf0; stroke-width: 2 }
.gate text { font-weight: 700; fill: #fffaf0 }
.working circle { fill: #b4480f }
