.road, .cars { margin: 0; padding: 0; list-style: none }

/* Each place draws the stretch of road that leaves it. */
.place { position: relative; display: grid; gap: 0.5rem; margin: 0; padding-block-end: 1.4rem; padding-inline-start: 3rem }
.place::before { content: ""; position: absolute; inset-block: 1rem -1rem; inset-inline-start: 0.4rem; width: 1.2rem; background: repeating-linear-gradient(#fff 0 0.5rem, transparent 0.5rem 1rem) center / 2px 100% no-repeat, #475049 }
.home::before { background: repeating-linear-gradient(var(--input) 0 0.25rem, transparent 0.25rem 0.6rem) center / 2px 100% no-repeat }
.ground { padding-block-end: 0 }
.ground::before { display: none }

.marker { position: absolute; inset-inline-start: 0; z-index: 1; display: grid; place-items: center; width: 2rem; height: 2rem; border: 2px solid white; border-radius: 0.55rem; background: #15713f; color: white; font-weight: 700; box-shadow: 0 0 0 1px #0003 }
.home .marker { background: var(--muted); color: var(--muted-foreground) }
.ground .marker { background: var(--floodlight); color: var(--pitch) }

.sign { display: flex; gap: 0.75rem; align-items: center; justify-content: space-between; min-height: 2rem }
.sign h3 { overflow-wrap: anywhere }
.sign small { flex: none }

.cars { display: grid; gap: 0.4rem }
.car { display: flex; flex-wrap: wrap; gap: 0.3rem 0.65rem; align-items: center; margin: 0; padding: 0.5rem 0.75rem; border: 1px solid var(--border); border-radius: var(--radius); background: var(--card) }
.mine { border-color: var(--primary); box-shadow: 0 0 0 1px var(--primary) }
.quiet { border-color: #d9a400; background: var(--amber) }
.about { display: grid; flex: 1 1 5rem; overflow-wrap: anywhere }
.about small, .arrival:not(.danger) small { color: var(--muted-foreground) }
.arrival { display: grid; text-align: end; font-variant-numeric: tabular-nums }
.arrival span { font-weight: 600 }

.stranded { position: relative; display: grid; padding: 0.5rem 0.75rem; border-radius: var(--radius); background: var(--stage); color: white; overflow-wrap: anywhere }
.pin { position: absolute; inset-block-start: calc(50% - 0.9rem); inset-inline-start: -2.9rem; display: grid; place-items: center; width: 1.8rem; height: 1.8rem; border: 2px solid white; border-radius: 50%; background: var(--stage) }
