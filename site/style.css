@import "stet/look";

@palette { color: #3d6b35; gray: warm }

:root {
  --font-heading: "Iowan Old Style", "Palatino Linotype", Palatino, Georgia, "Liberation Serif", serif;
  --radius: 10px;
  --paper: light-dark(#f7f2e7, #191712);
  --sheet: light-dark(#fffdf8, #23201a);
  --rule: light-dark(#e2d9c5, #3b362c);
  --medicine: light-dark(#b3261e, #ff9b90);
}

body, .shell { background: var(--paper) }
.shell > header { background: var(--sheet) }
.brand { font: 700 1.35rem var(--font-heading); color: var(--primary-text) }
h1 { font-size: clamp(1.6rem, 3vw, 2.2rem) }
h2 { font: 700 1.2rem/1.3 var(--font-heading) }
:where(hgroup, .panel, .notice, .alike-notice) :is(p, h2) { margin-block: 0 }

.panel {
  min-width: 0;
  padding: 1rem 1.1rem;
  background: var(--sheet);
  border: 1px solid var(--rule);
  border-radius: var(--radius);
}

dialog > h2 { margin-block: 0 0.75rem }
.records { --background: var(--sheet) }

.notice { display: flex; flex-wrap: wrap; gap: 0.5rem 1rem; align-items: center }
.notice p { flex: 1 1 16rem }
.tally-notice { max-width: none; font-weight: 600 }

/* The groups' colors. Each is light enough to carry a dark letter. */
.tint-0 { --hue: #e8743b }
.tint-1 { --hue: #e9b92b }
.tint-2 { --hue: #6cb257 }
.tint-3 { --hue: #b48ae0 }
.tint-4 { --hue: #f08db4 }
.tint-5 { --hue: #55a5e3 }
.tint-6 { --hue: #3cc0b0 }
.tint-7 { --hue: #b98a5a }
.tint-8 { --hue: #b9c93a }
.tint-9 { --hue: #8492f0 }
.tint-10 { --hue: #f26d6d }
.tint-11 { --hue: #8ed3ea }
.tint-rest { --hue: #a8a294 }
.tint-pen { --hue: light-dark(#5c4a32, #c9b896) }

.ear-tag {
  display: inline-grid;
  place-items: end center;
  flex: none;
  width: 1.9em;
  height: 2.15em;
  padding-bottom: 0.2em;
  font: 800 1em/1 var(--font-sans);
  color: #1d1a14;
  background: radial-gradient(circle at 50% 17%, transparent 0.13em, var(--hue) 0.16em);
  clip-path: polygon(40% 0, 60% 0, 68% 8%, 70% 26%, 96% 42%, 100% 50%, 100% 93%, 93% 100%, 7% 100%,
    0 93%, 0 50%, 4% 42%, 30% 26%, 32% 8%);
  print-color-adjust: exact;
}

.destination { display: inline-flex; gap: 0.45em; align-items: center; min-height: 1.75em }
.destination .ear-tag { font-size: 0.78em }

@media print {
  body, .shell, .panel { background: none }
  .shell > header, .screen-only { display: none !important }

  /* The table in src/views/warnings.stet says which notices have these classes. */
  main:has(.sheet) > .left-to-sheets { display: none }

  /* A browser repeats a table's header on each page. */
  main:has(> .on-every-page):not(:has(.sheet)) { display: table; table-layout: fixed; width: 100% }
  .on-every-page { display: table-header-group; break-inside: avoid }
}
