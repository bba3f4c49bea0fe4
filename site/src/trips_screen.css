.tickets { display: grid; gap: 1rem; grid-template-columns: repeat(auto-fill, minmax(min(24rem, 100%), 1fr)); padding: 0; list-style: none }
.tickets:empty { display: none }

.ticket { display: flex; height: 100%; overflow: hidden; border: 1px solid var(--border); border-radius: var(--radius); background: var(--card); color: inherit; text-decoration: none }
.ticket:hover { border-color: var(--primary) }

.stub { display: grid; flex: none; place-content: center; width: 6.5rem; padding: 1rem 0.5rem; border-inline-end: 3px dashed var(--card); background: var(--pitch); color: white; text-align: center }
.stub strong { font-size: 1.3rem }
.past .stub { background: var(--muted); color: var(--muted-foreground) }

.details { display: grid; gap: 0.25rem; justify-items: start; align-content: center; padding: 1rem; overflow-wrap: anywhere }
.details h3 { font-size: 1.2rem }
