@import "stet/look";

/* The build works out the page's colors from this one. `stet doc PAGE-PARTS.look` has the other settings, and the classes. */
@palette { color: #3f51b5; gray: warm }

:root {
  --radius: 0.6rem;
  --hatching: repeating-linear-gradient(135deg, transparent 0 6px, var(--muted) 6px 12px);
  --font-heading: "Iowan Old Style", Charter, Georgia, serif;
}

h1, h2, h3, p, li { overflow-wrap: anywhere }
.alert, .narrow > form { max-width: none }

/* Fields that share a line when there's room. */
.side-by-side { display: grid; grid-template-columns: repeat(auto-fit, minmax(7.5rem, 1fr)); gap: 0.75rem }

/* Short facts, each after its icon. */
.facts { display: flex; flex-wrap: wrap; gap: 0.25rem 1.1rem; color: var(--muted-foreground) }
.facts > span { display: inline-flex; align-items: center; gap: 0.35rem }

@media print { .screen-only { display: none !important } }

.welcome {
  display: grid;
  grid-template-columns: repeat(auto-fit, minmax(min(20rem, 100%), 1fr));
  place-content: center;
  align-items: center;
  gap: 2rem 3rem;
  max-width: 60rem;
  min-height: 100dvh;
  margin-inline: auto;
  padding: 1.5rem;
}
.wordmark { display: flex; align-items: center; gap: 0.5rem; font-size: 1.1rem; font-weight: 600; color: var(--primary-text) }
.slogan { font: 600 clamp(1.7rem, 4vw, 2.6rem) / 1.15 var(--font-heading) }

.sign-in { width: 100%; max-width: 24rem; margin-inline: auto }
.signed-out { visibility: hidden }
.sign-in-again { width: 26rem; border: 0; background: none; box-shadow: none }
.sign-in-again[open] { display: grid; gap: 1rem }
.sign-in-again > .row { order: -1 }
.sign-in-again::backdrop { background: var(--background) }
fieldset[name=code] { display: contents }
