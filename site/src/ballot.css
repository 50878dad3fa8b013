h3 { display: flex; align-items: center; gap: .5rem }

.cast-bar {
  position: sticky;
  bottom: .75rem;
  z-index: 2;
  display: flex;
  align-items: center;
  justify-content: space-between;
  gap: 1rem;
  padding: .7rem 1rem;
  border: 1px solid var(--border);
  border-radius: var(--radius);
  background: var(--card);
  box-shadow: 0 4px 18px #0002;
}
.cast-bar p { margin: 0 }
.cast-bar button { flex: none }

/* On a phone, the navigation is along the bottom. */
@media (max-width: 40rem) { .cast-bar { bottom: 4.5rem; font-size: .85rem } }
