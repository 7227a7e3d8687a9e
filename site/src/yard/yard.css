.yard { padding: 0; overflow: hidden }
.controls { display: flex; gap: 0.75rem; align-items: center; padding: 0.6rem 0.9rem }
.controls button { flex: none; width: 7.5rem }
.controls input { flex: 1; min-width: 0 }
.stage { flex: none; width: 6.2rem; font-weight: 600; text-align: end }
.yard > :global(*) { margin-block: 0 }
