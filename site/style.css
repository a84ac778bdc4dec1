@import "stet/look";

/* Slate, so that the only strong colors on a screen are the ones that mark a finding. */
@palette { color: #2f4b66; gray: warm }

:root { --font-heading: Charter, "Bitstream Charter", "Sitka Text", Cambria, Georgia, serif }

.who { display: flex; align-items: center; gap: 0.5rem; color: inherit; text-decoration: none }
.account { max-width: 28rem }

.sign-in { width: 100%; max-width: 24rem; margin-inline: auto }
.signed-out { visibility: hidden }
.sign-in-again { width: 26rem; border: 0; background: none; box-shadow: none }
.sign-in-again[open] { display: grid; gap: 1rem }
.sign-in-again > .row { order: -1 }
.sign-in-again::backdrop { background: var(--background) }
fieldset[name=code] { display: contents }

.pair { display: grid; grid-template-columns: repeat(auto-fit, minmax(11rem, 1fr)); gap: 1rem }

/* Links between the parts of one screen. */
.subnav { display: flex; gap: 1.5rem; overflow-x: auto; box-shadow: inset 0 -1px var(--border) }
.subnav a {
  padding-block: 0.5rem;
  border-bottom: 2px solid transparent;
  color: var(--muted-foreground);
  font-weight: 500;
  text-decoration: none;
  white-space: nowrap;
}
.subnav a[aria-current] { border-color: var(--primary); color: var(--foreground) }

/* A name, with a detail under it. */
.titled, .who > span:last-child { display: grid; line-height: 1.3 }
.titled small, .who small { color: var(--muted-foreground); font-weight: 400 }
