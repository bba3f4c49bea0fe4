.offer { display: flex; flex-wrap: wrap; gap: 0.6rem 1rem; align-items: end; padding: 0.9rem; border-radius: var(--radius); background: var(--amber) }
.offer > p, .offer > .times { flex-basis: 100% }
.offer > .actions { flex: 1 1 12rem }
