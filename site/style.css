@import "stet/look";

/* The blue of Haiti's flag, on the warm grays of a plastered gallery. */
@palette { color: #1c3fa8; gray: warm }

:root {
  --font-heading: "Iowan Old Style", "Palatino Linotype", Palatino, Georgia, serif;
  --font-size: 15px;
  --mango: #f2a922;
  --palm: #1d8560;
  --plaster: light-dark(#f6efe2, #2b2722);
}

h1 { font-size: clamp(1.7rem, 4vw, 2.4rem) }
h1, h2, h3 { overflow-wrap: anywhere }
main > form.card { max-width: 40rem }
.account-link { color: inherit; text-decoration: none }
.field-pair { display: grid; grid-template-columns: repeat(auto-fit, minmax(11rem, 1fr)); gap: 1rem }
@media print { .screen-only, [role=tablist] { display: none } }

.facts { display: flex; flex-wrap: wrap; gap: .3rem 1.25rem; margin: 0; padding: 0; list-style: none }
.facts li { display: flex; align-items: center; gap: .4rem; margin: 0; color: var(--muted-foreground); overflow-wrap: anywhere }

.sections { display: grid; grid-template-columns: minmax(0, 1fr); gap: 2.25rem }
.list > li { align-items: center }
.with-aside { display: flex; flex-wrap: wrap; align-items: start; gap: 2rem }
.with-aside > * { flex: 999 1 24rem; min-width: 0 }
.with-aside > aside { flex: 1 1 20rem }

.thumbnail { position: relative; display: block; aspect-ratio: 4 / 3; border-radius: var(--radius); background: var(--plaster) }
.thumbnail > :is(svg, img) {
  position: absolute;
  inset: 10%;
  width: 80%;
  height: 80%;
  max-width: none;
  object-fit: contain;
  filter: drop-shadow(0 2px 3px #0005);
}
.canvas > img { display: block; width: 100%; height: 100%; object-fit: cover }
.enlarge { display: block; width: 100%; cursor: zoom-in }
dialog.close-up { width: min(52rem, 94vw); max-width: none }
.close-up img { max-height: 72dvh; object-fit: contain }
.close-up .thumbnail { width: 100%; max-height: 60dvh }

.sign-in { width: 100%; max-width: 24rem; margin-inline: auto }
.signed-out { visibility: hidden }
.sign-in-again { width: 26rem; border: 0; background: none; box-shadow: none }
.sign-in-again[open] { display: grid; gap: 1rem }
.sign-in-again > .row { order: -1 }
.sign-in-again::backdrop { background: var(--background) }
