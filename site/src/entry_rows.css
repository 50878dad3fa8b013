.entry-line { display: flex; flex: 1; align-items: center; gap: .75rem; min-width: 0 }
.place { flex: none; min-width: 1.6rem; color: var(--primary-text); font: 600 1.25rem var(--font-heading); text-align: center }
.picture { flex: none; width: 4.75rem }
.words { min-width: 0; overflow-wrap: anywhere }
cite { font: italic 600 1.05rem/1.3 var(--font-heading) }
.title, small { display: flex; flex-wrap: wrap; align-items: center; gap: .1rem .5rem }
small { gap: 0 .75rem; color: var(--muted-foreground); white-space: normal }
.withdrawal-notice { margin: 0; overflow-wrap: anywhere }
