.events { display: grid; gap: 0.5rem; margin: 0; padding: 0; list-style: none }
.events > li { display: grid; grid-template-columns: auto 1fr auto; gap: 0.6rem; align-items: baseline; margin: 0; padding: 0; overflow-wrap: anywhere }
.events > li::before { content: ""; width: 0.55rem; height: 0.55rem; border-radius: 50%; background: var(--dot, var(--input)) }
.events p { margin: 0 }
.kind-trouble { --dot: var(--destructive); font-weight: 600 }
.kind-promise { --dot: #d9a400 }
.kind-good { --dot: var(--primary) }
