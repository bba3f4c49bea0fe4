.group { overflow: hidden; border: 2px solid var(--stage); border-radius: var(--radius); background: var(--card) }
.banner { display: flex; flex-wrap: wrap; gap: 0.5rem 0.6rem; align-items: center; padding: 0.7rem 1rem; background: var(--stage); color: white }
.banner h2 { flex: 1 1 auto; color: inherit; font-size: 1.25rem; font-weight: 800 }
.body { margin: 0; padding: 1rem }

.tally { display: flex; flex-wrap: wrap; gap: 0.25rem }
.tally span { display: grid; place-items: center; width: 1.7rem; height: 1.7rem; border: 2px solid white; border-radius: 50% }
.aboard { background: white; color: #15713f }
.promised { background: var(--floodlight); color: #4a3400 }
.tally .needy { border-style: dotted }

.directions { display: grid; grid-template-columns: auto 1fr; gap: 0.5rem; align-items: center; font-weight: 500; white-space: pre-line; overflow-wrap: anywhere }
