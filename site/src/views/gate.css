.gate-screen { display: grid; grid-template-columns: minmax(0, 1fr); gap: 1rem; max-width: 34rem; margin-inline: auto }
form { display: flex; flex-flow: row; gap: 0.5rem; align-items: stretch; max-width: none }
input { flex: 1; min-width: 0; height: 4rem; font-size: 2rem; font-weight: 700; text-align: center }
form button { height: 4rem; padding-inline: 1.5rem; font-size: 1.1rem }
.pass-number { align-self: center; font-size: 1.25rem; white-space: nowrap }

.calls { display: grid; gap: 0.5rem; margin-top: 1rem }
b { display: flex; gap: 0.25em; align-items: center }
b :global(svg) { width: 1.2em; height: 1.2em; fill: currentColor }

.call, .setup {
  display: flex;
  flex-wrap: wrap;
  gap: 0.25rem 1rem;
  align-items: center;
  padding: 0.7rem 1rem;
  border: 2px solid var(--hue);
  border-radius: var(--radius);
  background: color-mix(in srgb, var(--hue) 16%, var(--sheet));
}

.setup b, .call b { flex: 1; font-size: 1.3rem; white-space: nowrap }
.call strong { font-size: 1.3rem; overflow-wrap: anywhere }
.stray { --hue: var(--medicine) }
.belongs { display: flex; gap: 0.4em; align-items: center }

.single .call { flex-direction: column; padding-block: 1.5rem; font-size: 1.2rem }
.single .call strong { font-size: 2rem }
.single .call b { font-size: clamp(2.5rem, 14vw, 4.5rem); line-height: 1.2 }
.single .stray b { font-size: 2rem }

.elsewhere { font-size: 1rem; font-weight: 600; color: var(--medicine) }

.pen { display: grid; gap: 0.75rem; margin-top: 0.75rem }
.pen > * { margin-block: 0 }
.pen ul { display: flex; flex-wrap: wrap; gap: 0.25rem 1rem; padding: 0; list-style: none }
.pen li { margin: 0; font-variant-numeric: tabular-nums; overflow-wrap: anywhere }
.pen small { color: var(--medicine) }

/* A gloved hand can press anywhere on the match. */
.call:has(.pick) { position: relative; padding-inline-end: 3.25rem }
.pick {
  position: absolute;
  inset: 0;
  justify-content: end;
  height: auto;
  padding-inline: 0.75rem;
  font-weight: 700;
  color: var(--primary-text);
  background: none;
}

.ways, .rest { display: flex; gap: 0.5rem }
.ways { margin-top: 0.5rem }
.ways button, .rest button { flex: 1; height: auto; min-height: 2.75rem; padding-inline: 0.25rem }
.ways button { flex-direction: column; gap: 0.1rem; padding-block: 0.35rem }

/* A keyboard leaves about 450 pixels, and most phones don't tell the styles when it's up. */
@media (max-width: 44rem) {
  input, form button { height: 3.25rem }
  form button { padding-inline: 1rem }
  .calls { margin-top: 0.5rem }
  .calls > p { margin-block: 0 }
  .call, .setup { gap: 0 0.75rem; padding: 0.35rem 0.75rem }
  .single .call { padding-block: 0.35rem; font-size: 1rem; line-height: 1.25; text-align: center }
  .single .call strong { font-size: 1.5rem }
  .single .call b { font-size: 3rem; line-height: 1.1 }
  .single .stray b { font-size: 2rem }
}
