.tick-bar {
  display: flex;
  flex-wrap: wrap;
  gap: 0.25rem 0.75rem;
  align-items: center;
  min-height: 2rem;
}

.tick-bar > p { margin: 0 }
.tick { display: flex; gap: 0.75rem; align-items: center }
.tick > input { flex: none }
:global(tr):has(.tick > :checked) { --row-background: color-mix(in srgb, var(--primary) 12%, var(--sheet)) }
.named { margin-block: 0 0.75rem; font-weight: 600 }
