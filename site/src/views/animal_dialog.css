.animal { width: min(34rem, 100vw - 2rem) }
h2 { font-size: 1.4rem }

.story {
  display: flex;
  gap: 0.75rem;
  margin-block: 0.75rem;
  padding: 0.7rem 0.9rem;
  border-radius: var(--radius);
  background: color-mix(in srgb, var(--hue) 16%, transparent);
}

.story p { margin: 0 }
