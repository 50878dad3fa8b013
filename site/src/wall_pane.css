#changes p { overflow-wrap: anywhere }

@media print {
  .one-wall { break-inside: avoid }

  /* A list that's longer than a sheet has to run on, but starts under its name and drawing. */
  .one-wall > :global(:not(:last-child)), li { break-inside: avoid }
  .one-wall > :global(:not(:last-child)) { break-after: avoid }
}
