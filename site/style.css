@import "stet/look";

/* Slate, so that the only strong colors on a screen are the ones that mark a finding. */
@palette { color: #2f4b66; gray: warm }

:root { --font-heading: Charter, "Bitstream Charter", "Sitka Text", Cambria, Georgia, serif }

.who { display: flex; align-items: center; gap: 0.5rem; color: inherit; text-decoration: none }
.account { max-width: 28rem }

.sign-in { width: 100%; max-width: 24rem; margin-inline: auto }
.signed-out { visibility: hidden }
.sign-in-again { width: 26rem; border: 0; background: none; box-shadow: none }
.sign-in-again[open] { display: grid; gap: 1rem }
.sign-in-again > .row { order: -1 }
.sign-in-again::backdrop { background: var(--background) }
fieldset[name=code] { display: contents }
