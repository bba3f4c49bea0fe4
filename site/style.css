@import "stet/look";

/* The green of a pitch, which is also the green of a road sign. */
@palette { color: #15713f }

:root { --pitch: #0f4d2c; --floodlight: #ffd84d }

.doorway > hgroup { width: 100%; max-width: 24rem; margin: 6vh auto 0; text-align: center }
.doorway .brand { display: inline-flex; gap: 0.5rem; align-items: center; color: var(--primary-text); font-size: 1.6rem; font-weight: 800; text-decoration: none }

.form-page { width: 100%; max-width: 40rem; margin-inline: auto }

.sign-in { width: 100%; max-width: 24rem; margin-inline: auto }
.signed-out { visibility: hidden }
.sign-in-again { width: 26rem; border: 0; background: none; box-shadow: none }
.sign-in-again[open] { display: grid; gap: 1rem }
.sign-in-again > .row { order: -1 }
.sign-in-again::backdrop { background: var(--background) }
fieldset[name=code] { display: contents }
