.wall { container-type: inline-size }

/* --cm is a centimeter. The widest wall fills the page, unless that would crowd the numbers. */
.scaled {
  --pillar: .5rem;
  --number: .875rem;
  --filling: calc((100cqw - 2 * var(--pillar)) / var(--widest));
  --cm: min(max(var(--filling), var(--number) / var(--lettering)), 55svh / var(--tallest));
  --room: calc(var(--length) * var(--cm) + 2 * var(--pillar));
  position: relative;
}

.room { width: var(--room); print-color-adjust: exact }

@media screen {
  /* The zoom buttons sit in this padding, clear of the paintings, and don't scroll with them. */
  .scaled { padding-bottom: 2.75rem }
  .scroller { overflow-x: auto; scroll-padding-inline: 40% }
  .viewer { position: static; min-width: var(--room) }

  /* The row is centered, so the left end of a long wall may be bare. */
  .place:first-of-type { scroll-initial-target: nearest }

  /* This has a width only if the drawing is longer than the page is wide. */
  .hint { position: absolute; bottom: .8rem; max-width: calc(1000 * (var(--room) - 100cqw - 1px)); overflow: hidden; white-space: nowrap }
}

/* Paper can't scroll, so there it's the numbers that shrink. */
@media print {
  .scaled { --cm: min(var(--filling), 4cm / var(--tallest)) }
  .viewer :global(.zoomable-buttons) { display: none }

  /* A zoom is only for the screen. It's set on the element itself, and may still be gliding. */
  .viewer :global(.zoomable-picture) { translate: none !important; scale: none !important; transition: none !important }
}

/* The scalloped trim along the top is as on the eaves of a gingerbread house. */
.plaster {
  padding-block: 2.25rem;
  border: solid var(--palm);
  border-width: .4rem var(--pillar) 0;
  background:
    radial-gradient(circle at top, var(--plaster) 14%, var(--palm) 18% 68%, #0000 72%) 0 0 / 1.2rem .6rem round no-repeat,
    var(--plaster);
}

.hung { position: relative }
svg { display: block; width: 100%; overflow: visible }
.frame { fill: none; stroke: light-dark(#3a2a1c, #cdb88f); stroke-width: 1.5px; vector-effect: non-scaling-stroke }

.place {
  position: absolute;
  translate: -50% .15rem;
  font-size: min(var(--number), var(--lettering) * var(--cm));
  font-weight: 600;
}

.floor { height: 1.75rem; padding-inline: var(--pillar); background: #9c4a2b; color: #fff3e0 }
.length { display: flex; align-items: center; gap: .5rem; height: 100%; font-size: .8rem; font-weight: 600; white-space: nowrap }
.length::before, .length::after { content: ""; flex: 1; border-top: 1px solid }

/* This hides it on a wall that's drawn too short for it. */
.length { max-width: calc(1000 * (var(--room) - 6rem)); overflow: hidden }
