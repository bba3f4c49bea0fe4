.board { display: grid; gap: 2rem 2.5rem; align-items: start }
.board > * { min-width: 0 }

.figures { display: grid; grid-template-columns: repeat(3, 1fr); gap: 0.5rem; margin: 0 }
.figures > div { display: flex; flex-direction: column-reverse; justify-content: start; padding: 0.55rem 0.75rem; border: 1px solid var(--border); border-radius: var(--radius); background: var(--card) }
.figures dt { color: var(--muted-foreground); font-size: 0.8rem; font-weight: 500 }
.figures dd { margin: 0; font-size: 1.6rem; font-weight: 800; line-height: 1.2 }
.figures small { color: var(--muted-foreground); font-size: 0.9rem; font-weight: 500 }
.figures > .caution { border-color: var(--warning); background: color-mix(in srgb, var(--warning) 12%, var(--card)) }
.figures > .urgent { border-color: var(--destructive); background: color-mix(in srgb, var(--destructive) 10%, var(--card)); color: var(--destructive) }

.note { padding: 0.6rem 0.9rem; border-inline-start: 4px solid var(--floodlight); background: var(--muted); white-space: pre-line; overflow-wrap: anywhere }

@media (min-width: 56rem) {
  .board { grid-template-columns: 7fr 5fr }
  .figures { grid-template-columns: none; grid-auto-flow: column; grid-auto-columns: 1fr; gap: 0.75rem }
}
