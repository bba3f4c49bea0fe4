h4 { color: var(--muted-foreground); font-size: 0.72rem; font-weight: 700; letter-spacing: 0.1em; text-transform: uppercase }
.rescuers { margin: 0; padding: 0; list-style: none }
.rescuers > li { display: flex; flex-wrap: wrap; gap: 0.4rem 0.5rem; align-items: center; margin: 0; padding-block: 0.5rem }
.rescuers > li + li { border-top: 1px solid var(--border) }
.rescuers > li > .actions { flex-basis: 100% }
.about { display: grid; flex: 1 1 7rem; overflow-wrap: anywhere }
.rescuers > li > small, .about small { color: var(--muted-foreground) }
.badges { display: grid; gap: 0.2rem; justify-items: end }
.about .reason, .about .times { color: inherit }
