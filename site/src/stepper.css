.stepper { display: grid; gap: 0.3rem; align-content: start }
.name { font-weight: 500 }
.controls { display: flex; max-width: 11rem; align-items: center; border: 1px solid var(--input); border-radius: var(--radius); background: var(--card) }
.controls button { width: 2.75rem; height: 2.75rem; padding: 0; border: 0; background: none; box-shadow: none; touch-action: manipulation }
output { flex: 1; min-width: 2rem; font-size: 1.25rem; font-weight: 700; text-align: center }
