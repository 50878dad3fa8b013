.exhibition { position: relative; display: flex; flex-wrap: wrap; align-items: center; gap: 1.25rem }
.exhibition:hover { border-color: var(--primary) }
.exhibition > .stack { --gap: .6rem; flex: 1 1 20rem }
.exhibition h2 { font-size: 1.6rem }
.exhibition h2 a { color: inherit; text-decoration: none }

/* The title's link covers the whole card. */
.exhibition h2 a::after { content: ""; position: absolute; inset: 0; z-index: 1 }

.preview { display: grid; grid-template-columns: repeat(3, 1fr); gap: .5rem; flex: 0 1 26rem }
