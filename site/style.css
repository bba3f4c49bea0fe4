@import "stet/look";

/* The green of a pitch, which is also the green of a road sign. */
@palette { color: #15713f }

:root { --pitch: #0f4d2c; --floodlight: #ffd84d; --amber: color-mix(in srgb, var(--floodlight) 20%, var(--card)) }

/* The look spaces headings for prose. Here the boxes that they're in do the spacing. */
.board :is(h2, h3, h4):where(:not(dialog *)), .scoreboard h1, .ticket h3 { margin-block: 0 }

/* The stripes are a mown pitch. */
.turf { border-radius: var(--radius); background: repeating-linear-gradient(100deg, transparent 0 4rem, #ffffff0d 4rem 8rem), var(--pitch); color: #d9efe1 }

.doorway { max-width: 26rem; margin-inline: auto }
.doorway > .turf { display: grid; gap: 0.6rem; margin-block: 3vh 1rem; padding: 1.75rem 1.25rem }
.doorway .wordmark { color: white; font-size: 2rem; font-weight: 800; line-height: 1.1; text-decoration: none }
.doorway .wordmark span { display: block; color: var(--floodlight) }

.trouble { max-width: 32rem; margin: 12vh auto; padding-inline: 1rem; text-align: center }
.form-page { width: 100%; max-width: 40rem; margin-inline: auto }
.heading { display: flex; gap: 0.6rem; align-items: center }
.heading > hgroup { flex: 1; min-width: 0; overflow-wrap: anywhere }
.pair { display: grid; grid-template-columns: repeat(2, minmax(0, 11rem)); gap: 1rem }

/* Drivers press these on a phone, in a hurry. */
.actions { display: flex; flex-wrap: wrap; gap: 0.5rem }
.actions > button { flex: 1 1 auto; height: auto; min-height: 2.75rem; white-space: normal }
select.large { height: 2.75rem; font-size: 1.1rem; font-weight: 600 }
.hazard { border: 1px solid var(--destructive); background: none; color: var(--destructive) }

/* A stranded group's color, on its card and on the road. */
.stage-needy { --stage: #c22a21 }
.stage-covered { --stage: #9a5b00 }
.stage-done { --stage: #15713f }

.sign-in { width: 100%; max-width: 24rem; margin-inline: auto }
.signed-out { visibility: hidden }
.sign-in-again { width: 26rem; border: 0; background: none; box-shadow: none }
.sign-in-again[open] { display: grid; gap: 1rem }
.sign-in-again > .row { order: -1 }
.sign-in-again::backdrop { background: var(--background) }
fieldset[name=code] { display: contents }
