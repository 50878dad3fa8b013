.row-end { display: flex; flex: none; align-items: center; gap: .25rem 1rem }
@media screen and (max-width: 30rem) { .row-end { flex-direction: column; align-items: end } }

@media print {
  .one-wall { break-inside: avoid }

  /* A line for each painting, so that a wall of twenty is on one sheet. */
  .one-wall li { min-height: 0; padding-block: .1rem }
  .one-wall :global(.picture) { width: 2rem }
  .one-wall :global(.words) { display: flex; flex-wrap: wrap; align-items: center; gap: 0 .75rem }

  /* A list that's longer than a sheet has to run on, but starts under its name and drawing. */
  .one-wall > :global(:not(:last-child)), li { break-inside: avoid }
  .one-wall > :global(:not(:last-child)) { break-after: avoid }
}
