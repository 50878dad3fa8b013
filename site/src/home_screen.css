.exhibition { position: relative; display: flex; flex-wrap: wrap; align-items: center; gap: 1.25rem }
.exhibition:hover { border-color: var(--primary) }
.exhibition > .stack { --gap: .6rem; flex: 1 1 20rem }
.exhibition > * { margin: 0 }
.exhibition h2 { font: 700 1.7rem/1.2 var(--font-heading) }
.exhibition h2 a { color: inherit; text-decoration: none }

/* The title's link covers the whole card. */
.exhibition h2 a::after { content: ""; position: absolute; inset: 0; z-index: 1 }

.preview { display: grid; grid-template-columns: repeat(3, 1fr); gap: .5rem; flex: 0 1 23rem }
