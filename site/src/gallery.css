.gallery {
  display: grid;
  grid-template-columns: repeat(auto-fill, minmax(min(13.5rem, 45%), 1fr));
  gap: 1.5rem 1rem;
  margin: 0;
  padding: 0;
  list-style: none;
}
.gallery > li { margin: 0 }

.painting { display: flex; flex-direction: column; gap: .6rem }
.painting > .row { --gap: .35rem; margin-top: auto }
.withdrawn :global(.thumbnail) { filter: grayscale(1); opacity: .55 }
.caption > * { margin: 0 }
.caption h3 { font: italic 600 1.1rem/1.3 var(--font-heading) }
.caption small, .add-painting small { color: var(--muted-foreground) }

.add-painting {
  display: grid;
  place-content: center;
  justify-items: center;
  gap: .25rem;
  width: 100%;
  aspect-ratio: 4 / 3;
  border: 2px dashed var(--input);
  border-radius: var(--radius);
  color: var(--primary-text);
}
.add-painting:hover { background: var(--plaster) }
