.wall-fields { display: grid; flex: 1; grid-template-columns: minmax(0, 1fr) 6.5rem; align-items: start; gap: .5rem .75rem; min-width: 0 }
.wall-fields.movable { grid-template-columns: minmax(0, 1fr) 8rem auto; padding-block: .35rem }
.wall-fields > button { margin-top: 1.6rem }
@media (pointer: coarse) { .sortable-walls :global(button) { min-width: 2.75rem; min-height: 2.75rem } }

/* On a phone, the name has a line to itself. */
@media (max-width: 40rem) {
  .wall-fields.movable { grid-template-columns: minmax(0, 1fr) auto }
  .movable > :global(:first-child) { grid-column: 1 / -1 }
}
