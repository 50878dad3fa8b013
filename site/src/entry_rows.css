.entry-line { display: flex; flex: 1; align-items: center; gap: .75rem; min-width: 0 }
.place { flex: none; min-width: 1.6rem; color: var(--primary-text); font: 600 1.25rem var(--font-heading); text-align: center }
.picture { flex: none; width: 4.75rem }
.words { min-width: 0; overflow-wrap: anywhere }
cite { margin-inline-end: .5rem; font: italic 600 1.05rem/1.3 var(--font-heading) }
small { display: block; color: var(--muted-foreground) }
