.scoreboard { display: flex; gap: 1rem; align-items: center; justify-content: space-between; padding: clamp(0.9rem, 2.5vw, 1.4rem) clamp(1rem, 3vw, 1.75rem) }
.scoreboard h1 { color: white; font-size: clamp(1.35rem, 4vw, 2.2rem); font-weight: 800; line-height: 1.15; overflow-wrap: anywhere }
.label { font-size: 0.72rem; font-weight: 700; letter-spacing: 0.12em; text-transform: uppercase }
.departure, .kickoff p:last-child { margin-top: 0.2rem; font-size: 0.875rem }

.kickoff { flex: none; text-align: end }
.kickoff strong { display: block; color: var(--floodlight); font-size: clamp(1.35rem, 4vw, 2.2rem); font-weight: 800; line-height: 1.15 }

nav { display: flex; gap: 1.5rem; border-bottom: 1px solid var(--border) }
nav a { margin-bottom: -1px; padding: 0.7rem 0.1rem; border-bottom: 3px solid transparent; color: var(--muted-foreground); font-weight: 600; text-decoration: none }
nav a[aria-current] { border-color: var(--primary); color: var(--foreground) }
