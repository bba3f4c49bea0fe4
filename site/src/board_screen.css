.board { display: grid; gap: 2rem 2.5rem; align-items: start }
.board > * { min-width: 0 }

.figures { display: grid; grid-template-columns: repeat(3, 1fr); gap: 0.5rem; margin-block: 1rem 1.25rem }
.figures > div { display: flex; flex-direction: column-reverse; justify-content: start; padding: 0.45rem 0.65rem; border: 1px solid var(--border); border-radius: var(--radius); background: var(--card) }
.figures dt { color: var(--muted-foreground); font-size: 0.8rem; font-weight: 500 }
.figures dd { display: block; margin: 0; font-size: 1.6rem; font-weight: 800; line-height: 1.2 }
.figures small { display: inline; color: var(--muted-foreground); font-size: 0.9rem; font-weight: 500 }
.figures > .caution { border-color: #d9a400; background: var(--amber) }
.figures > .urgent { border-color: var(--destructive); background: color-mix(in srgb, var(--destructive) 10%, var(--card)); color: var(--destructive) }

.note { max-width: none; padding: 0.6rem 0.9rem; border-inline-start: 4px solid var(--floodlight); background: var(--muted); white-space: pre-line; overflow-wrap: anywhere }

@media (min-width: 56rem) {
  .board { grid-template-columns: 7fr 5fr; grid-template-rows: auto 1fr }
  .board > :nth-child(2) { grid-row: span 2 }
  .figures { grid-template-columns: none; grid-auto-flow: column; grid-auto-columns: 1fr; gap: 0.75rem }
}
